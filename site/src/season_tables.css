/* Long names, headings and dates wrap, so that they don't push a column out of sight. */
@media (width > 48rem) {
  .player { display: block; width: max-content; max-width: min(30vw - 8rem, 18rem); overflow-wrap: anywhere }
  :global(.card td) { white-space: normal }
  :global(.card th *) { white-space: normal; line-height: 1.1; text-align: inherit }
}

/* Until there's room to spare, the columns close up. */
@media (48rem < width < 64rem) {
  :global(.card th), :global(.card td) { padding-inline: 0.4rem }
}

/* At these widths, a data table draws each row as a card. */
@media screen and (width <= 48rem) {
  /* A result's title has no column heading to explain it. */
  .row-link::before { content: "Won by " }

  /* A player's figures go in one line under their name, so that the league still reads as a table. */
  :global(.league tbody tr) { display: flex; flex-flow: row wrap; gap: 0 0.25rem }
  :global(.league td:first-child) { flex: 0 0 100% }
  :global(.league td + td) { display: grid; grid-template: auto 1.5em / none; flex: 1 0 min-content; align-self: end; padding: 0; overflow-wrap: normal }
  :global(.league td + td::before) { position: static; width: auto; margin: 0; padding: 0; font-size: 0.75rem; line-height: 1.1; white-space: normal }
}
