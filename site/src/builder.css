.naming { display: grid; grid-template-columns: minmax(0, 1fr) auto; align-items: end; gap: 8px; }

.panel { grid-template-columns: minmax(0, 1fr); outline: none; }
.heading { display: flex; align-items: center; gap: 8px; }
.heading h2 { margin: 0; }
.heading button { margin-left: auto; }
small { color: var(--same); font-size: 0.78rem; white-space: nowrap; }

.chips { display: grid; grid-template-columns: repeat(8, minmax(0, 1fr)); gap: 4px; }
.chip {
  display: flex;
  align-items: center;
  gap: 6px;
  min-height: 28px;
  padding: 0 8px;
  border: 0;
  border-radius: 6px;
  background: #0d0f13;
  font-size: 0.82rem;
  font-weight: 700;
}
.chip:hover { outline: 2px solid #fff; outline-offset: 0; }
.chip small { margin-left: auto; font-weight: 400; }
.title { padding-block: 3px; line-height: 1.15; overflow-wrap: anywhere; text-align: start; }

.crew { grid-column: span 8; color: var(--crew); }
.spot { justify-content: center; padding: 0; }
.street { grid-column: span 4; border-left: 5px solid var(--swatch); }
.avenue { --swatch: var(--avenue); }
.lane { --swatch: hsl(27 82% 74%); }
.shortcut { --swatch: var(--shortcut); }

@media (pointer: coarse) {
  .chip { min-height: 40px; }
}
