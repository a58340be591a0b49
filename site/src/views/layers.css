[data-layer="plan"] { --ink: var(--plan) }
[data-layer="readings"] { --ink: var(--trail) }
[data-layer="matched"] { --ink: var(--route) }
[data-layer="lifts"] { --ink: var(--lift) }

.switches { display: flex; flex-wrap: wrap; gap: 0.25rem 0.7rem; margin: 0; padding: 0; border: 0 }
.switches label { display: flex; align-items: center; gap: 0.35rem; font-weight: 400; white-space: nowrap }
.switches input { accent-color: var(--ink); --primary: var(--ink) }

.layers { pointer-events: none }
path { fill: none; stroke: var(--ink); stroke-linecap: round; stroke-linejoin: round }

.lane, .arrows { stroke-width: 1.6 }
[data-layer="plan"] .lane { stroke-width: 5; opacity: 0.4 }
.trail { stroke-width: 0.7; opacity: 0.55 }
.readings { stroke-width: 2.3; opacity: 0.7 }
.lifts { stroke-width: 5 }
.jolts { stroke: var(--trail); stroke-width: 1.6 }
.guess { stroke: var(--unknown); stroke-width: 1.6; stroke-dasharray: 4 4 }
