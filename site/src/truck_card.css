section { display: grid; gap: 0.4rem }
ul { margin: 0; padding: 0; list-style: none }
.row, h2 { margin: 0 }
li { margin: 0.1rem 0 }

/* On a phone it floats, so that it can be read wherever in the drawing the tap was. */
@media screen and (width < 52rem) {
  section { position: fixed; inset: auto 0.75rem 4.25rem; z-index: 2; padding: 0.75rem 1rem; box-shadow: 0 4px 24px #0003; font-size: 0.9rem }
}
