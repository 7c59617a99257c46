.body { fill: var(--crew); stroke: var(--ink); stroke-width: 1.3; }
.glass { fill: var(--ink); }
.hazard { display: none; fill: #ffb300; }
.blocked .hazard { display: block; }
.followed > * { scale: 1.7; }

.shout circle { fill: none; stroke: #fff; stroke-width: 3; }
.shout path { fill: var(--ink); }
.shout text { fill: #fff; font-size: 13px; font-weight: 700; text-anchor: middle; }

@media (prefers-reduced-motion: no-preference) {
  .hazard { animation: blink 0.8s ease-in-out infinite; }
  .shout circle { animation: home-in 0.25s ease-out; }
}

@keyframes blink { 50% { opacity: 0.15; } }
@keyframes home-in { from { scale: 2.5; opacity: 0; } }
