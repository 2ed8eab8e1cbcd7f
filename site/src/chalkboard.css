.halves { display: grid; grid-template-columns: repeat(2, minmax(0, 1fr)); padding-block: 0.75rem }
.halves > :first-child { border-inline-end: 2px solid #ffffff38 }

.side { display: grid; grid-row: span 5; grid-template-rows: subgrid; place-items: center; padding-inline: 0.5rem; text-align: center }
.side > * { margin: 0 }
.side h2 { padding: 0.15rem 0.8rem; border-radius: 1rem; font-size: clamp(1.05rem, 2.4vw, 1.6rem) }
.left { font-size: clamp(3.4rem, 9vw, 7.5rem); line-height: 1.1; letter-spacing: -0.03em }
.from { color: var(--faded-chalk) }
.needs { color: var(--faded-chalk); font-size: 0.8rem; line-height: 1.2 }
.way-out { font-weight: 600 }
.lit h2 { background: var(--brass); color: var(--slate) }
.lit .left { color: var(--brass) }

/* The two lists share a row for each round, so a bust's reason moves both down. */
ol { display: grid; grid-template: subgrid / minmax(0, 1fr); margin: 0; padding: 0 0.5rem; list-style: none; font-size: clamp(1.1rem, 2vw, 1.4rem) }
li { display: grid; grid-template-columns: 1fr 3.6rem 1fr; align-content: start; align-items: baseline; margin: 0; padding-block: 0.1rem }
li b { text-align: end }
li small { color: var(--faded-chalk); font-size: 0.8rem; text-align: center }
.ton b { color: var(--brass) }
.bust b { text-decoration: line-through }
.bust b, .bust small { color: var(--red-chalk) }
.why { grid-column: 1 / -1; line-height: 1.1 }
