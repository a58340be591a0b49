.truck { pointer-events: none }
path { fill: none; stroke: var(--route); stroke-linecap: round }
.threads { stroke-width: 0.7 }
.spots { stroke-width: 4 }

.body circle { fill: var(--route); opacity: 0.2 }
.body rect { fill: var(--primary); stroke: var(--background); stroke-width: 1.3 }
.body .cab { fill: var(--foreground) }
.arm { stroke: var(--foreground); stroke-width: 2.5 }

.last-seen circle { fill: var(--background); stroke: var(--unknown); stroke-width: 2; stroke-dasharray: 3 3 }
.last-seen text { fill: var(--unknown); font-size: 14px; font-weight: 700; text-anchor: middle; dominant-baseline: central }
