/* The bars stand up on a wide screen or on paper, and lie down on a phone. --share is in thousandths. */
.hours { display: grid; grid-template-columns: repeat(24, minmax(0, 1fr)); gap: 0.3rem; padding: 0; list-style: none }
.hours li { display: flex; flex-direction: column-reverse; gap: 0.2rem; margin: 0; font-size: 0.8rem; text-align: center }
.hour { padding-top: 0.2rem; border-top: 1px solid var(--border); color: var(--muted-foreground) }
.count { font-weight: 600 }
.count.muted { font-weight: 400 }
.bar { display: flex; flex-direction: column-reverse; height: calc(var(--share) * 0.012rem); border-radius: 0.2rem; overflow: hidden }
.bar span {
  background: linear-gradient(var(--across, 90deg), transparent 44%, var(--stripe, transparent) 0 56%, transparent 0) var(--load);
  print-color-adjust: exact;
}

@media print, (width >= 48rem) {
  .long-counts .count { align-self: center; writing-mode: vertical-rl; rotate: 180deg }
}
@media screen and (width < 48rem) {
  .hours { grid-template-columns: 1fr; gap: 0.15rem }
  .hours li { flex-direction: row; align-items: center; gap: 0.5rem; font-variant-numeric: tabular-nums }
  .hour { padding: 0; border: 0 }
  .bar { flex-direction: row; width: calc(var(--share) * 0.078%); height: 1rem; --across: 0deg }
}
