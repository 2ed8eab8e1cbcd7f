.side-by-side { display: grid; grid-auto-flow: column; grid-auto-columns: minmax(0, 1fr); gap: 0.75rem }
p { overflow-wrap: anywhere }

/* The look gives a form a width of its own, which the card below it has to match. */
.card { max-width: 32rem }
