.curb, .road { fill: none; }
text { text-anchor: middle; dominant-baseline: central; fill: var(--ink); }
.upright { transform: var(--upright, none); }

.avenue { --width: 28px; }
.lane { --width: 21px; }
.shortcut { --width: 24px; }
.curb { stroke: var(--ink); stroke-width: calc(var(--width) + 4px); }
.surface { stroke-width: var(--width); transition: stroke 0.4s; }
.avenue .surface { stroke: var(--avenue); }
.avenue .markings { stroke: #fffc; stroke-width: 1.5; stroke-dasharray: 10 9; }
.shortcut .surface { stroke: var(--shortcut); }
.shortcut .markings { stroke: #fff; stroke-width: 3; stroke-dasharray: 0 8; stroke-linecap: round; }
.road.closed .surface { stroke: #3a3f4b; }
.road.closed .markings {
  stroke: #ffd23e66;
  stroke-width: var(--width);
  stroke-dasharray: 5 9;
  stroke-linecap: butt;
}
.junction { fill: var(--avenue); stroke: var(--ink); stroke-width: 2; }
.island { fill: #fffc; }

.signpost rect { fill: var(--paper); stroke: #0003; }
.signpost .minutes { font-size: 13.5px; font-weight: 700; }
.signpost .cars { font-size: 11px; }
.signpost .name, .name-outlines { font-style: italic; font-weight: 600; }
.signpost .name { opacity: 0.8; }
.name-outlines text { fill: var(--ground); stroke: var(--ground); stroke-width: 4; stroke-linejoin: round; }
.signpost.closed rect { fill: #ffd23e; stroke: var(--ink); }

.building { fill: var(--crew); stroke: var(--ink); stroke-width: 2.5; stroke-linejoin: round; }
.emblem { color: var(--ink); font-size: 24px; }
.place text { font-size: 11px; font-weight: 700; }

.junction-number circle { fill: var(--paper); stroke: var(--ink); stroke-width: 2; }
.junction-number text { font-size: 14px; font-weight: 800; }
