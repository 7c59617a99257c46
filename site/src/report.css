.report {
  --background: var(--panel);
  --row-background: var(--panel);
  grid-column: 1 / -1;
  grid-template-columns: minmax(0, 1fr);
}
.change { color: var(--outcome); }
