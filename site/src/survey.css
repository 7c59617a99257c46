.survey { --mark: #7c1fe0; }
.refused { --mark: #e0202e; }

line { stroke: var(--mark); stroke-width: 7; stroke-dasharray: 4 13; stroke-linecap: round; }
.ring { fill: #fff6; stroke: var(--mark); stroke-width: 5; }
text {
  fill: var(--mark);
  stroke: var(--paper);
  stroke-width: 5;
  stroke-linejoin: round;
  paint-order: stroke;
  font-size: 16px;
  font-weight: 800;
  text-anchor: middle;
}

.crosshair { fill: #fff8; stroke: var(--ink); stroke-width: 3; }
:global(.map:not(:focus-visible)) .crosshair { display: none; }
