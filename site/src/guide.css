.key { margin: 0; padding: 0; color: var(--same); font-size: 0.82rem; list-style: none; }
.key li { margin: 0; }
.key b { color: var(--foreground); }
.key li::before {
  content: "";
  display: inline-block;
  width: 32px;
  height: 10px;
  margin-right: 8px;
  border-radius: 3px;
}
.lane::before {
  background: linear-gradient(to right, hsl(54 82% 92%), hsl(27 82% 74%), hsl(0 82% 56%));
}
.avenue::before { background: var(--avenue); }
.shortcut::before { background: var(--shortcut); }

.rules { display: grid; gap: 10px; margin-bottom: 14px; outline: none; }
.rules :is(p, ol) { margin: 0; }
