/* On a phone a result is a card, whose title has no column heading to explain it. */
@media (width < 40rem) {
  .row-link::before { content: "Won by " }

  /* The names stay put while the figures scroll, so they have to leave room for those. */
  .player { display: block; width: max-content; max-width: 7.5rem; white-space: normal; overflow-wrap: anywhere }
}
