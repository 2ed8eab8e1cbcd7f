.plot { position: relative; height: 16rem; margin-top: 0.5rem; padding-inline-start: 2.5rem }
.mark, .games-axis { display: flex; color: var(--muted-foreground); font-size: 0.75rem }
.mark { position: absolute; inset-inline: 0; align-items: center; justify-content: space-between; translate: 0 -50% }
.mark::after { content: ""; width: calc(100% - 2.5rem); border-top: 1px solid var(--border) }
.games-axis { justify-content: space-between; max-width: none; margin-top: -0.5rem; padding-inline-start: 2.5rem }

svg { position: relative; display: block; width: 100%; height: 100%; overflow: visible }

polyline {
  fill: none;
  stroke: var(--series);
  stroke-width: 2.5;
  stroke-linejoin: round;
  vector-effect: non-scaling-stroke;
  transition: opacity 0.2s;
}

polyline.dashed { stroke-dasharray: 6 4 }
.faint { opacity: 0.12 }

.legend { --gap: 0.15rem }
.legend button::before { content: ""; flex: none; width: 1rem; border-top: 3px solid var(--series) }
.legend .dashed::before { border-top-style: dotted }

/* The palette's own series are mostly greens and blues, which are hard to tell apart as thin lines. */
.series-1 { --series: #23935c }
.series-2 { --series: #2f7fe0 }
.series-3 { --series: #d9453a }
.series-4 { --series: #c9950f }
.series-5 { --series: #9560d6 }
.series-6 { --series: #12a9b8 }
.series-7 { --series: #e062ac }
.series-8 { --series: #8b8172 }
