.crew { display: grid; gap: 3px; }
h3 { display: flex; align-items: center; gap: 6px; color: var(--crew); font-size: 0.85rem; }
.tiles { display: grid; grid-template-columns: repeat(8, 1fr); gap: 3px; }
.tile {
  min-height: 24px;
  padding: 0;
  border-radius: 6px;
  background: color-mix(in srgb, var(--crew) 16%, transparent);
  color: var(--crew);
  font-size: 0.82rem;
  font-weight: 700;
  justify-content: center;
  text-align: center;
  transition: background-color 0.3s;
}
.tile.scored { background: var(--outcome); color: var(--ink); }
.tile.stuck { background: #ffb300; color: var(--ink); }
.tile:hover, .tile[aria-pressed="true"] { outline: 2px solid #fff; outline-offset: 0; }
.caption { margin: 0; color: var(--same); font-size: 0.82rem; line-height: 1.3; }

.trace { fill: none; stroke-linecap: round; }
.old { stroke: var(--ink); stroke-width: 8; stroke-dasharray: 0 14; }
.edge { stroke: var(--ink); stroke-width: 11; }
.current { stroke: #fff; stroke-width: 7; }

@media (pointer: coarse) {
  .tile { min-height: 36px; }
}
