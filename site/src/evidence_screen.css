.filters { display: flex; flex-flow: row wrap; align-items: end; gap: 0.75rem }
.filters label { flex: 0 1 11rem; min-width: 9rem }
.filters small { padding-bottom: 0.6rem }
.method p, .method ul { max-width: 46rem; color: var(--muted-foreground); font-size: 0.92rem }
section { break-inside: avoid }

@media (width < 40rem) {
  .filters label { flex: 1 1 9rem }
  .filters label:first-child { flex-basis: 100% }
}
@media print { .filters { display: none } }
