.naming { display: grid; grid-template-columns: minmax(0, 1fr) auto; align-items: end; gap: 8px; }
