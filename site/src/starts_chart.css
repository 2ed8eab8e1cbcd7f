.ladder { display: grid; grid-template-columns: auto fit-content(30%) minmax(0, 1fr) auto auto; column-gap: 0.8rem; font-variant-numeric: tabular-nums }
ol, li { display: grid; grid-column: 1 / -1; grid-template-columns: subgrid; margin: 0; padding: 0 }
li { --bar: var(--chart-1); align-items: center; padding: 0.5rem; border-radius: var(--radius) }
.below { --bar: light-dark(#b8483c, #e58477) }
.leader { --bar: light-dark(#b9861a, var(--brass)) }
.idle { --bar: var(--input); color: var(--muted-foreground) }
.own { background: #e9bd5a24 }

.place { color: var(--muted-foreground); text-align: end }
.name { overflow: hidden; font-weight: 600; text-overflow: ellipsis; white-space: nowrap }
b { font-size: 1.15rem; text-align: end }

.track { position: relative; height: 0.6rem; border-radius: 1rem; background: #8883 }
.track i { position: absolute; inset-block: 0 }
.track .opening { inset-block: -0.45rem; width: 2px; translate: -50%; background: var(--input) }
.track .bar { background: var(--bar); transition: left 0.6s, width 0.6s }
.track .tip { inset-block: -0.2rem; width: 1rem; translate: -50%; border-radius: 50%; background: var(--bar); transition: left 0.6s }

.axis { grid-column: 3; max-width: none; display: flex; justify-content: space-between; color: var(--muted-foreground); font-size: 0.75rem }

.recent { color: var(--muted-foreground); font-size: 0.75rem; text-align: end }
.recent span { display: inline-block; width: 1.25rem; margin-inline-start: 2px; border-radius: 0.25rem; font-weight: 700; line-height: 1.25rem; text-align: center }
.won { background: var(--success-soft); color: var(--success) }
.lost { background: var(--destructive-soft); color: var(--destructive) }
