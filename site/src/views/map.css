svg { overflow: visible; user-select: none }
path { fill: none; stroke-linecap: round; stroke-linejoin: round }

.houses { fill: color-mix(in oklab, var(--status) 55%, var(--land)) }
.strip { stroke: var(--status); stroke-width: 5 }

/* Most curbs are collected, so those stay quiet and let the trouble stand out. */
[data-status="collected"] .houses { fill: var(--building) }
[data-status="collected"] .strip { stroke-width: 2.5 }
[data-status="passed"] .strip { stroke-dasharray: 11 4; stroke-linecap: butt }
[data-status="unknown"] .strip { stroke-dasharray: 0 8 }

.curb, .terrace { cursor: pointer }
.target, .glow { stroke: transparent; stroke-width: 28; stroke-linecap: butt }
.target { pointer-events: stroke }
.glow { pointer-events: none }
.curb:hover .target, .terrace:hover .glow { stroke: color-mix(in srgb, var(--route) 14%, transparent) }

.halo { stroke: var(--highlight); stroke-width: 38 }

.faded { opacity: 0.35 }
