.map {
  display: block;
  width: 100%;
  border-radius: 14px;
  background: var(--ground);
  cursor: crosshair;
  touch-action: none;
  user-select: none;
  -webkit-user-select: none;
}
.map:focus:not(:focus-visible) { outline: none; }
.map > g { pointer-events: none; }
.map.turned { --upright: rotate(-90deg) scale(1.2); }

.cursor { fill: #fff8; stroke: var(--ink); stroke-width: 3; }

.town-little_braess { --ground: #c4e3a4; --leaves: #74b465; }
.town-twin_bridges { --ground: #b9dfb8; --leaves: #5fa87c; }
.town-hubbub { --ground: #dfdca2; --leaves: #c9a24d; }
.town-gridlock_sands { --ground: #f0e0b8; --leaves: #9cbf78; }
.town-frostwick { --ground: #e9f1f7; --leaves: #93b8b4; }
.town-great_snarl { --ground: #cbc7e4; --leaves: #7fa3a8; }
