.map {
  display: block;
  width: 100%;
  border-radius: 14px;
  background: var(--ground);
  cursor: crosshair;
  touch-action: none;
  user-select: none;
  -webkit-user-select: none;
}
.map:focus:not(:focus-visible) { outline: none; }
.map > g { pointer-events: none; }
.map.turned { --upright: rotate(-90deg) scale(1.2); }

/* A map that's too tall for a wide window shrinks, and leaves room on its right to scroll by. CSS
   can't compare two lengths, so any overflow is magnified until the clamp picks the smaller one. */
@media (orientation: landscape) {
  .map {
    --overflow: calc(100% - 100svh * 1.5);
    --shrunk: min((100svh - 16px) * 1.5, 100vw - 120px);
    width: clamp(var(--shrunk), 100% - var(--overflow) * 10000, 100%);
    max-width: 100%;
  }
}

.cursor { fill: #fff8; stroke: var(--ink); stroke-width: 3; }

.town-little_braess { --ground: #c4e3a4; --leaves: #74b465; }
.town-twin_bridges { --ground: #b9dfb8; --leaves: #5fa87c; }
.town-hubbub { --ground: #dfdca2; --leaves: #c9a24d; }
.town-gridlock_sands { --ground: #f0e0b8; --leaves: #9cbf78; }
.town-frostwick { --ground: #e9f1f7; --leaves: #93b8b4; }
.town-great_snarl { --ground: #cbc7e4; --leaves: #7fa3a8; }
.town-built { --ground: #cde6b0; --leaves: #6cae78; }
