path { fill: none; stroke-linecap: round; stroke-linejoin: round }
text { fill: var(--map-text); text-anchor: middle; pointer-events: none }

.river { stroke: var(--water); stroke-width: 52 }
.park { fill: var(--grass); stroke: var(--grass); stroke-width: 8 }
.pond { fill: var(--water) }
.trees { stroke: var(--tree); stroke-width: 13 }
.works { fill: var(--building) }
.ground text { font: italic 12px var(--font-heading) }
.ground .on-water { letter-spacing: 0.12em }

.street-edge { stroke: var(--street-edge); stroke-width: 19 }
.street { stroke: var(--street); stroke-width: 16.5 }
