.plot { position: relative; height: 16rem; margin-top: 0.5rem; padding-inline-start: 2.5rem }
.mark, .games-axis { display: flex; color: var(--muted-foreground); font-size: 0.75rem }
.mark { position: absolute; inset-inline: 0; align-items: center; justify-content: space-between; translate: 0 -50% }
.mark::after { content: ""; width: calc(100% - 2.5rem); border-top: 1px solid var(--border) }
.games-axis { justify-content: space-between; margin-top: -0.5rem; padding-inline-start: 2.5rem }

svg { position: relative; display: block; width: 100%; height: 100%; overflow: visible }

polyline {
  fill: none;
  stroke: var(--series);
  stroke-width: 2.5;
  stroke-linejoin: round;
  vector-effect: non-scaling-stroke;
  transition: opacity 0.2s;
}

polyline.dashed { stroke-dasharray: 6 4 }
.faint { opacity: 0.12 }

.legend { --gap: 0.15rem }
.legend button::before { content: ""; width: 1rem; border-top: 3px solid var(--series) }
.legend .dashed::before { border-top-style: dotted }

.series-1 { --series: var(--chart-1) }
.series-2 { --series: var(--chart-2) }
.series-3 { --series: var(--chart-3) }
.series-4 { --series: var(--chart-4) }
.series-5 { --series: var(--chart-5) }
.series-6 { --series: var(--chart-6) }
.series-7 { --series: var(--chart-7) }
.series-8 { --series: var(--chart-8) }
