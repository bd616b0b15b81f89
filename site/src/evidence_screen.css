.filters { display: flex; flex-flow: row wrap; align-items: end; gap: 0.75rem; max-width: none }
.filters button { align-self: end }
.filters label { flex: 0 1 11rem; min-width: 9rem }
.filters small { align-self: end; padding-bottom: 0.5rem }
.finding {
  padding: 1rem 1.25rem;
  border-inline-start: 4px solid var(--passing);
  border-radius: 0 var(--radius) var(--radius) 0;
  background: color-mix(in srgb, var(--passing) 8%, transparent);
  max-width: none;
  font-size: 1.1rem;
}
.overdue { display: block; max-width: none; break-before: avoid; break-inside: avoid }
.overdue p { margin: 0; max-width: none }
.method p, .method ul { max-width: 46rem; color: var(--muted-foreground); font-size: 0.92rem }
section { break-inside: avoid }

@media (width < 40rem) {
  .filters label { flex: 1 1 9rem }
  .filters label:first-child { flex-basis: 100% }
}
@media print { .filters { display: none } }
