@import "stet/look";

@palette { color: #14573f; gray: warm }

/* Drivers read this on a phone, outdoors, so the text and the controls are on the large side. */
:root {
  --font-size: 15px;
  --passing: light-dark(#c2410c, #fb923c);
}

/* Each kind of load has one of these colors, wherever it's named or drawn. */
.load-0 { --load: light-dark(#1f6fb5, #6cb2f0) }
.load-1 { --load: light-dark(#d9480f, #ff9558) }
.load-2 { --load: light-dark(#12876f, #4cd3b4) }
.load-3 { --load: light-dark(#8a4fc7, #c3a0f2) }
.load-4 { --load: light-dark(#b08400, #ecc94b) }
.load-5 { --load: light-dark(#cc3a82, #f58bbd) }
.load-6 { --load: light-dark(#5b6670, #aab4bd) }
.load-7 { --load: light-dark(#6b8e16, #b3d95c) }
.load-8 { --load: light-dark(#85140f, #d4504b) }
.load-9 { --load: light-dark(#7f9bdc, #78ffff) }
.load-10 { --load: light-dark(#14520a, #5a961e) }
.load-11 { --load: light-dark(#dc6fdc, #ffd2f0) }
.load-12 { --load: light-dark(#2f1fa0, #7d69e1) }
.load-13 { --load: light-dark(#00bd8e, #0091af) }
.load-14 { --load: light-dark(#870f78, #c84fb0) }
.load-15 { --load: light-dark(#e8877a, #a59650) }

/* So many colors are hard to tell apart, so these also have a stripe down the middle. */
.load-8, .load-9, .load-10, .load-11, .load-12, .load-13, .load-14, .load-15 { --stripe: var(--card) }
.load-name::before {
  content: "";
  display: inline-block;
  width: 0.7em;
  height: 0.7em;
  margin-inline-end: 0.4em;
  border-radius: 0.2em;
  background: linear-gradient(90deg, transparent 40%, var(--stripe, transparent) 0 60%, transparent 0) var(--load);
  print-color-adjust: exact;
}

.legend { display: flex; flex-wrap: wrap; gap: 0.3rem 1.1rem; font-size: 0.88rem }

@media print {
  .screen-only, .account-link { display: none }

  /* Paper can't scroll, so names wrap wherever they have to. */
  th, th *, td:first-child, .load-name, .finding { white-space: normal; overflow-wrap: anywhere }
}

.stats dt + dd { font-size: clamp(1.3rem, 3.2vw, 2rem); white-space: nowrap }
.card > h1 { margin-block-end: 0 }

.passing { color: var(--passing) }
.account-link { color: inherit; text-decoration: none }
.short-form { width: 100%; max-width: 34rem; margin-inline: auto }
.pair { display: grid; grid-template-columns: repeat(2, minmax(0, 1fr)); gap: 0.75rem }

/* A row of links, of which one is the current screen. */
.pills { display: flex; flex-wrap: wrap; gap: 0.4rem }
.pills a {
  padding: 0.45rem 0.9rem;
  border: 1px solid var(--border);
  border-radius: 2rem;
  color: var(--foreground);
  font-weight: 500;
  text-decoration: none;
}
.pills a:hover { background: var(--muted) }
.pills a[aria-current] { border-color: transparent; background: var(--primary); color: var(--primary-foreground) }

.sign-in { width: 100%; max-width: 24rem; margin-inline: auto }
.signed-out { visibility: hidden }
.sign-in-again { width: 26rem; border: 0; background: none; box-shadow: none }
.sign-in-again[open] { display: grid; gap: 1rem }
.sign-in-again > .row { order: -1 }
.sign-in-again::backdrop { background: var(--background) }
fieldset[name=code] { display: contents }
