path { fill: none; stroke: var(--route); stroke-linecap: round; stroke-linejoin: round; pointer-events: none }
circle { stroke: var(--background); stroke-width: 2 }

.pin, .roadblock, .promised-bin { cursor: pointer }
.pin circle { fill: var(--status, var(--route)) }
.pin text { fill: var(--background); font-size: 12px; font-weight: 700; text-anchor: middle; dominant-baseline: central }

.promised-bin { fill: var(--route); stroke-width: 1.5 }

.roadblock circle { fill: var(--foreground) }
.roadblock path { stroke: var(--background); stroke-width: 3.5 }

/* Dashes run along the return trip to show which way it goes. They soon rest, since each frame repaints the map. */
.return-trip .lane { stroke-width: 5 }
.return-trip .flow { stroke: var(--background); stroke-width: 2; stroke-dasharray: 2 14; animation: flow 0.8s linear 6 }
@keyframes flow { to { stroke-dashoffset: -16 } }
@media (prefers-reduced-motion: reduce) { .return-trip .flow { animation: none } }

.close-up .lane { stroke-width: 2.2 }
.close-up .threads { stroke-width: 0.6 }
.close-up .spots { stroke-width: 4 }
