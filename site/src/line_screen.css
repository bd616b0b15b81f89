.days { flex-wrap: nowrap; --gap: 0.4rem }
.days input { width: auto }
.board { display: grid; grid-template-columns: minmax(0, 1fr) 19rem; gap: 1.5rem; align-items: start; margin-top: 1.5rem }
.board aside { position: sticky; top: 4.5rem }

@media (width < 52rem) {
  .board { grid-template-columns: minmax(0, 1fr) }
  .board aside { position: static }
  .board > .card { padding-inline: 0.5rem }
  .stats { grid-template-columns: repeat(3, auto) }
}
@media print { .days { display: none } }
