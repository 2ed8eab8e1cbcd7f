form { gap: 0.5rem }
button { min-width: 0; padding-inline: 0; touch-action: manipulation }

.display, .keys { display: grid; grid-template-columns: repeat(3, minmax(0, 1fr)); gap: 0.4rem; align-items: center }
input { width: 100%; height: 3rem; padding-inline: 0; font-size: 1.7rem; font-weight: 700; text-align: center }
input::placeholder { font-size: 1rem; font-weight: 400 }
output { grid-column: span 2; padding-inline-start: 0.5rem; font-size: 1.15rem; color: var(--muted-foreground) }

.usual { display: grid; grid-auto-flow: column; grid-auto-columns: minmax(0, 1fr); gap: 0.4rem }
.usual button, .hit { border-color: transparent; background: var(--selected); color: var(--primary-text) }
.keys button { height: 3rem; font-size: 1.35rem }
.keys .primary { font-size: 1.1rem }

.question { margin: 0; outline: none; font-weight: 600 }
.doubles { display: grid; grid-template-columns: repeat(5, minmax(0, 1fr)); gap: 0.4rem }
.doubles button { height: 3rem }
.hit { font-size: 1.1rem }
.no-double { grid-column: 2 / 4 }
.back { grid-column: 4 / 6 }
