.part { width: min(24rem, 100vw - 24px); }
form { gap: 12px; }
h2 { margin: 0; overflow-wrap: anywhere; }
.pair { display: grid; grid-template-columns: repeat(2, minmax(0, 1fr)); align-items: end; gap: 12px; }
.pair :is(input, select) { width: 100%; }
.remove { margin-right: auto; color: var(--later); }
footer { display: flex; justify-content: end; gap: 8px; }
