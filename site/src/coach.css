.hint { fill: #fff6; stroke: #7c1fe0; stroke-width: 5; }

.demonstration path {
  stroke: var(--ink);
  stroke-width: 4;
  stroke-dasharray: 2 10;
  stroke-linecap: round;
}
.demonstration circle { fill: var(--cone); stroke: var(--ink); stroke-width: 2.5; }
.demonstration rect { fill: var(--ink); }
.demonstration text { fill: #fff; font-size: 15px; font-weight: 700; text-anchor: middle; }

@media (prefers-reduced-motion: no-preference) {
  .hint { animation: beckon 1.2s ease-in-out infinite; }
  .demonstration circle { animation: swipe 2.2s ease-in-out infinite; }
}

@keyframes beckon { 50% { opacity: 0.4; } }
@keyframes swipe {
  15% { translate: 0; }
  75% { translate: var(--reach); opacity: 1; }
  100% { translate: var(--reach); opacity: 0; }
}
