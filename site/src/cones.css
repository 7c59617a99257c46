polyline { fill: none; stroke: #b84a00; stroke-width: 3; stroke-linejoin: round; }
.shell { fill: var(--cone); stroke: var(--ink); stroke-width: 1.4; stroke-linejoin: round; }
.band { fill: #fff; }

.ring { fill: none; }
.rim { stroke: var(--ink); stroke-width: 5.5; }
.stripe { stroke: var(--cone); stroke-width: 3; }

.stranding { --cone: #e0202e; }
.refused .cone { transform: rotate(78deg); }

@media (prefers-reduced-motion: no-preference) {
  .cone {
    animation: land 0.18s ease-out;
    transition: transform 0.35s cubic-bezier(0.5, 0, 0.6, 1.5);
  }
  .cheering .cone path { animation: wave 1.3s calc(var(--place) * 50ms) 3; }
}

@keyframes land { from { translate: 0 -12px; } }
@keyframes wave { 18% { translate: 0 -20px; scale: 1.25; } 36% { translate: 0; scale: 1; } }
