.changes { display: flex; justify-content: end }

/* Stacking the buttons leaves room for the email address. */
@media (width < 40rem) { .changes { flex-direction: column; align-items: end } }
