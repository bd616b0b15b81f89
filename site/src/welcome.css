.welcome {
  display: grid;
  grid-template-columns: repeat(auto-fit, minmax(min(20rem, 100%), 1fr));
  gap: 2rem 4rem;
  align-content: center;
  align-items: center;
  max-width: 60rem;
  min-height: 100dvh;
  margin-inline: auto;
  padding: 1.5rem;
}
.welcome h1 { font-size: clamp(1.75rem, 5vw, 2.5rem); line-height: 1.1 }
.welcome p { color: var(--muted-foreground); font-size: 1.05rem }
.welcome .privacy { flex-wrap: nowrap; font-size: 0.95rem }

svg text { fill: var(--muted-foreground); font-size: 12px; font-weight: 600 }
svg path { fill: none; stroke-width: 2.5; stroke-linecap: round }
.scales { stroke: var(--border) }
.kept { stroke: var(--primary-text) }
.jumped { stroke: var(--passing) }
svg circle { fill: var(--foreground); stroke: var(--background); stroke-width: 2 }
