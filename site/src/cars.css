.body { fill: var(--crew); stroke: var(--ink); stroke-width: 1.3; }
.glass { fill: var(--ink); }
.hazard { display: none; fill: #ffb300; }
.blocked .hazard { display: block; }
.followed > * { scale: 1.7; }

@media (prefers-reduced-motion: no-preference) {
  .hazard { animation: blink 0.8s ease-in-out infinite; }
}

@keyframes blink { 50% { opacity: 0.15; } }
