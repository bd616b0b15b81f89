.lost-press { max-width: none; border: 2px solid var(--passing) }
.lost-press footer button { min-height: 3rem }
