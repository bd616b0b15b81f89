@import "stet/look";

@palette { color: #14573f; gray: warm }

/* Drivers read this on a phone, outdoors, so the text and the controls are on the large side. */
:root {
  --font-size: 15px;
  --passing: light-dark(#c2410c, #fb923c);
}

.account-link { color: inherit; text-decoration: none }
.short-form { max-width: 34rem }

/* A row of links, of which one is the current screen. */
.pills { display: flex; flex-wrap: wrap; gap: 0.4rem }
.pills a {
  padding: 0.45rem 0.9rem;
  border: 1px solid var(--border);
  border-radius: 2rem;
  color: var(--foreground);
  font-weight: 500;
  text-decoration: none;
}
.pills a:hover { background: var(--muted) }
.pills a[aria-current] { border-color: transparent; background: var(--primary); color: var(--primary-foreground) }

.sign-in { width: 100%; max-width: 24rem; margin-inline: auto }
.signed-out { visibility: hidden }
.sign-in-again { width: 26rem; border: 0; background: none; box-shadow: none }
.sign-in-again[open] { display: grid; gap: 1rem }
.sign-in-again > .row { order: -1 }
.sign-in-again::backdrop { background: var(--background) }
fieldset[name=code] { display: contents }
