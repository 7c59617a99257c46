.inset { width: 100%; height: 190px; border-radius: 10px; background: #0d0f13; }
.inset.turned { --upright: rotate(-90deg) scale(1.25); height: 220px; }
path { stroke: var(--avenue); stroke-width: 14; }
circle { fill: var(--paper); }
.marked { fill: var(--cone); }
text { fill: var(--ink); font-size: 42px; font-weight: 700; text-anchor: middle; dominant-baseline: central; }
