.town-bar {
  display: flex;
  flex-wrap: wrap;
  grid-column: 1 / -1;
  align-items: center;
  gap: 6px 12px;
  margin: -2px 0 -6px;
  outline: none;
}

/* It stays on one line, or a new name from another tab could move the map during a drag. */
.town-name {
  flex: 1 1 0;
  min-width: 0;
  margin: 0;
  overflow: hidden;
  font-size: 1.3rem;
  font-weight: 800;
  text-overflow: ellipsis;
  white-space: pre;
}
.tools { display: flex; flex-wrap: wrap; justify-content: space-between; gap: 8px; }

@media (max-width: 760px) {
  .town-name { font-size: 1.05rem; }
  .tools { width: 100%; }
}

@media (max-width: 420px) {
  .tools button { gap: 2px; padding-inline: 5px; font-size: 0.8rem; }
}
