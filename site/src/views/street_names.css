.street-names text {
  fill: var(--map-text);
  text-anchor: middle;
  pointer-events: none;
  font-size: 10px;
  font-weight: 500;
  dominant-baseline: central;
  stroke: var(--street);
  stroke-width: 3;
  stroke-linejoin: round;
  paint-order: stroke;
}

.plated rect { fill: var(--street); stroke: var(--map-text); stroke-width: 0.5; pointer-events: none }
.plated text { fill: var(--foreground); stroke: none; font-size: 11.5px; font-weight: 600 }
