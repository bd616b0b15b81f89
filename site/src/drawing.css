/* The labels hang outside the svg, so that its whole width lies between the two scales. */
figure { display: grid; gap: 1.25rem; margin: 0; padding: 0 3.4rem 1rem }
figcaption { display: flex; justify-content: space-between; margin-inline: -3.4rem; color: var(--foreground); font-weight: 600 }
svg { overflow: visible }
text { fill: var(--muted-foreground); font-size: 12px; dominant-baseline: middle }

.scale { stroke: var(--muted-foreground); stroke-width: 1.5 }
.mark line { stroke: var(--border); stroke-opacity: 0.6 }
.midnight line { stroke: var(--muted-foreground) }
.midnight text, .stack-name { fill: var(--foreground); font-weight: 600 }

.truck { cursor: pointer }
.truck circle { fill: var(--load) }
.truck circle.open { fill: var(--card); stroke: var(--load); stroke-width: 1.5 }
.reach { stroke: transparent; stroke-width: 12 }
.trip { stroke: var(--load, var(--muted-foreground)); stroke-width: var(--width); --width: 1.6px }
.striped { stroke-width: calc(var(--width) + 2px) }
.stripe { stroke: var(--stripe); stroke-width: 1.2 }
.waiting { stroke-dasharray: 7 4 }
.gave-up { stroke-dasharray: 0.1 5; stroke-linecap: round; --width: 2.4px }
.striped.gave-up, .stripe.dotted { stroke-dasharray: 0.1 9; stroke-linecap: round }
.mine .trip, .picked .trip, .truck:hover .trip { --width: 4px }
.faded { opacity: 0.2 }
.you { fill: var(--foreground); stroke: var(--card); stroke-width: 4; paint-order: stroke; font-weight: 700 }

.overtaking { fill: var(--card); stroke: var(--foreground); pointer-events: none }
.overtaking.firm { r: 5px; fill: var(--foreground); stroke: var(--card) }
.crowded .overtaking { r: 2px }
.crowded .overtaking.firm { r: 3px }

.key { display: grid; gap: 0.3rem; padding: 0; list-style: none; font-size: 0.88rem }
.key svg { flex: none }
.key li { display: flex; align-items: center; gap: 0.5rem; margin: 0 }

/* A printout gets handed round, so it doesn't say whose it is. */
@media print {
  .you { display: none }
  .mine:not(.picked) .trip { --width: 1.6px }
}
