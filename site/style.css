@import "stet/look";

@palette { color: #ff7a1a; gray: cool }

:root {
  --radius: 10px;
  --ink: #232833;
  --paper: #fffdf7;
  --panel: #20242d;
  --cone: #ff7a1a;
  --avenue: #5d6574;
  --shortcut: #0f9488;
  --sooner: #5fe0a0;
  --later: #ff8a80;
  --same: #b9c0cc;
}

.crew-0 { --crew: #6cc0ff; }
.crew-1 { --crew: #ff9edb; }
.crew-2 { --crew: #cdf263; }

.sooner { --outcome: var(--sooner); }
.same { --outcome: var(--same); }
.later { --outcome: var(--later); }

.bronze { --medal: #e3a06b; }
.silver { --medal: #d5dbe5; }
.gold { --medal: #ffd23e; }

.league { max-width: 1560px; margin: 0 auto; padding: 12px 20px 40px; }

/* During a drag the page keeps its place and size, with or without its scrollbar, and nothing
   scrolls it. Clipping its width would make a phone fit a wide page afresh, which moves the map. */
.league.held {
  width: var(--held-width);
  height: var(--held-height);
  margin-left: var(--held-left);
  overflow-y: clip;
}
html:has(.held) { overflow: hidden; }

.masthead { display: flex; align-items: center; gap: 10px; }
.masthead hgroup {
  display: flex;
  flex: 1;
  flex-flow: row wrap;
  align-items: baseline;
  gap: 0 16px;
}
.masthead h1 { font-size: 1.7rem; font-style: italic; font-weight: 900; text-transform: uppercase; }
.masthead hgroup p { margin: 0; color: var(--muted-foreground); }

.fixtures { flex-wrap: wrap; row-gap: 0; margin: 4px 0 12px; overflow-x: auto; }
.fixtures [role="tab"] {
  display: inline-flex;
  flex: none;
  align-items: center;
  gap: 6px;
  font-weight: 700;
}
.medal, .crest {
  display: grid;
  place-items: center;
  width: 22px;
  height: 22px;
  border-radius: 50%;
  background: var(--medal);
  color: var(--ink);
  font-size: 13px;
}
.crest { background: var(--panel); color: var(--cone); }
.medal:empty { border: 1.5px dashed var(--avenue); }

.standing {
  padding: 3px 10px;
  border-radius: 1em;
  background: var(--panel);
  font-variant-numeric: tabular-nums;
  font-weight: 700;
  text-align: center;
  white-space: nowrap;
}
/* It keeps one width, or a gold won during a drag could rewrap the heading and move the map. */
.standing::after { content: "0 of 0 golds"; display: block; height: 0; visibility: hidden; }
.standing.gold { background: var(--medal); color: var(--ink); }

/* The map is as wide as it can be while it and the commentary still fit the window's height. */
.stadium {
  --taken: 205px;
  display: grid;
  grid-template-columns: minmax(0, max(660px, (100dvh - var(--taken)) * 1.5)) minmax(330px, 1fr);
  align-items: start;
  gap: 16px;
  padding: 0;
}
.stadium:has(.town-bar) { --taken: 251px; }
.pitch, .stand { display: grid; grid-template-columns: minmax(0, 1fr); gap: 10px; }

.panel {
  display: grid;
  gap: 8px;
  padding: 12px 14px;
  border-radius: 14px;
  background: var(--panel);
}
.panel h2 {
  color: var(--cone);
  font-size: 0.78rem;
  font-weight: 800;
  letter-spacing: 0.08em;
  text-transform: uppercase;
}

/* A question can name a town, whose name may be one long word. */
dialog p { overflow-wrap: anywhere; }

@media (max-width: 940px) {
  .stadium { grid-template-columns: minmax(0, 1fr); }
}

@media (max-width: 600px) {
  .league { padding-inline: 12px; }
  .fixtures { gap: 0 12px; font-size: 0.8rem; }
  .fixtures [role="tab"] { font-size: inherit; }
  .masthead img { width: 32px; }
  .masthead h1 { font-size: 1.25rem; }
  .masthead hgroup p { display: none; }
}

@media (max-width: 372px) {
  .masthead { gap: 4px; }
  .masthead h1 { font-size: 1rem; }
  .standing { padding-inline: 6px; font-size: 0.8rem; }
}
