/* This looks like a roadside sign, in light mode and in dark. */
.timer {
  display: grid;
  gap: 0.25rem;
  padding: 1.5rem 1rem;
  border-radius: var(--radius);
  background: #23201b;
  color: #f3efe6;
  text-align: center;
}
.timer > * { margin: 0; max-width: none }
.timer h1 { color: inherit; font-size: 1.1rem }
.timer [role=timer] { color: #ffc53d; font-size: 2.75rem; font-weight: 700; line-height: 1.15; font-variant-numeric: tabular-nums }
.stats { grid-template-columns: repeat(3, auto) }

/* Each choice is a whole tile, so that a thumb can't miss it. */
.choices { display: grid; gap: 0.5rem }
.choices.compact { grid-template-columns: repeat(auto-fill, minmax(9.5rem, 1fr)) }
.choices label {
  align-content: center;
  align-items: center;
  min-height: 3rem;
  padding: 0.5rem 0.8rem;
  border: 1px solid var(--border);
  border-radius: var(--radius);
  font-weight: 500;
  cursor: pointer;
}
.choices label:has(:checked) { border-color: var(--primary-text); background: var(--accent) }
.choices input { margin-block: 0 }
.choices small { display: block; color: var(--muted-foreground); font-weight: 400 }
.big { min-height: 3.5rem; width: 100%; font-size: 1.1rem }
