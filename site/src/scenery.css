.shore, .water, .depths { fill: none; stroke-linecap: round; }
.shore { stroke: #fff8; }
.water { stroke: #9bd0ea; }
.depths { stroke: #8cc6e5; }

.roof { stroke: #0003; }
.house.shade-0 { fill: #dfa48c; }
.house.shade-1 { fill: #f3ead8; }
.house.shade-2 { fill: #a9b4c6; }
.tree { fill: var(--leaves); }
.tree.shade-1 { fill: color-mix(in srgb, var(--leaves) 70%, var(--ground)); }
.shadow { fill: #00000020; }
.sunlight { fill: #ffffff2e; }
