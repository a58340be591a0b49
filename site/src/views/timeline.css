.timeline { padding: 0.55rem 1rem 0.3rem; border-top: 1px solid var(--border); background: var(--background) }

.controls { display: flex; align-items: center; gap: 0.5rem }
.controls > :not(.caption) { flex: none }
.controls select { width: auto }
.play { min-width: 6.6rem }
.caption { flex: 1; margin: 0 0 0 0.3rem; font-variant-numeric: tabular-nums }

.chart { position: relative; height: 2.9rem; margin-top: 0.4rem }
.chart svg { display: block; width: 100%; height: 100% }
.bar { fill: var(--status, color-mix(in srgb, var(--muted-foreground) 35%, transparent)) }
.gap { fill: color-mix(in srgb, var(--unknown) 22%, transparent); stroke: var(--unknown); stroke-dasharray: 2 3 }
.ticks { stroke: var(--lift) }
.gap, .ticks { vector-effect: non-scaling-stroke }

/* The slider lies over the chart, and only its thumb shows. */
.chart input { position: absolute; inset: 0; width: 100%; height: 100%; margin: 0; appearance: none; background: none; cursor: ew-resize }
.chart input::-webkit-slider-runnable-track { height: 100%; background: none }
.chart input::-moz-range-track, .chart input::-moz-range-progress { background: none }
.chart input::-webkit-slider-thumb { appearance: none; width: 3px; height: 100%; margin: 0; border: 0; border-radius: 0; background: var(--thumb); box-shadow: none }
.chart input::-moz-range-thumb { width: 3px; height: 100%; border: 0; border-radius: 0; background: var(--thumb) }
.chart { --thumb: var(--route) }
.chart.idle { --thumb: transparent }

.hours { position: relative; height: 1.2rem; color: var(--muted-foreground); font-size: 0.8rem }
.hours span { position: absolute; padding-left: 0.25rem; border-left: 1px solid var(--border) }

@media (max-width: 38rem) {
  .controls { flex-wrap: wrap }
  .caption { order: 1; flex-basis: 100%; margin: 0; font-size: 0.87rem }
}
