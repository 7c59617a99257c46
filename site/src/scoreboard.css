.sides { display: grid; grid-template-columns: 1fr 1fr; gap: 8px; }
.side { padding: 8px; border-radius: 10px; background: #0d0f13; text-align: center; }
.before { --outcome: #ffd23e; }
h3 { font-size: 0.85rem; }
p { margin: 0; }
.average { color: var(--outcome); font-size: 2.5rem; font-weight: 800; line-height: 1.1; }
.average small { color: inherit; font-size: 0.85rem; }
.total { color: var(--same); font-size: 0.8rem; }

.tally { display: flex; justify-content: space-around; margin: 0; padding: 0; list-style: none; }
.tally li { margin: 0; color: var(--same); font-size: 0.8rem; }
.tally strong { color: var(--outcome); font-size: 1.05rem; }

.my-best { padding: 8px; border-radius: 10px; background: #0d0f13; color: var(--same); text-align: center; }
.my-best strong { color: var(--sooner); }

.medals { display: flex; gap: 2px; margin: 0; padding: 0; list-style: none; }
.medals li {
  display: flex;
  flex: auto;
  align-items: center;
  justify-content: center;
  gap: 5px;
  margin: 0;
  padding: 5px 3px;
  border-radius: 8px;
  color: var(--medal);
  line-height: 1.2;
}
.medals small { display: block; color: var(--same); font-size: 0.72rem; white-space: nowrap; }
.medals .earned { background: var(--medal); color: var(--ink); }
.medals .earned small { color: inherit; }
.withheld { font-size: 0.85rem; line-height: 1.3; text-align: center; }

@media (prefers-reduced-motion: no-preference) {
  .pending { animation: pulse 0.9s ease-in-out infinite; }
  .earned { animation: award 0.6s cubic-bezier(0.3, 1.8, 0.5, 1); }
}

@keyframes pulse { 50% { opacity: 0.2; } }
@keyframes award { from { scale: 0.4; rotate: -12deg; } }
