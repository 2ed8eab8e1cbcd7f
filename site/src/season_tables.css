/* On a phone a result is a card, whose title has no column heading to explain it. */
@media (width < 40rem) {
  .row-link::before { content: "Won by " }
}
