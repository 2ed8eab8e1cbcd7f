.oche { display: grid; gap: 0.75rem; grid-template-columns: minmax(0, 1fr); align-items: start }

@media (width >= 48rem) {
  .oche { gap: 1rem 1.5rem; grid-template: auto 1fr / minmax(0, 1fr) 22rem }
  .controls { grid-area: 1 / 2 / 3 / 3 }
}

/* A phone has to show the scores and the whole keypad at once. */
@media (width < 48rem) {
  main { padding-top: 0.75rem }
  hgroup { position: absolute; width: 1px; height: 1px; overflow: hidden; clip-path: inset(50%) }
  .oche { margin-top: 0 }
}
