@import "stet/look";

@palette { color: #3f8fc4 }

:root {
  color-scheme: dark;
  --font-heading: "Iowan Old Style", "Palatino Linotype", Palatino, Georgia, serif;
  --table: #101c29;
  --panel: #192a3c;
  --line: #31485f;
  --soft: #a9bccf;
  --paper: #fbf3e0;
  --ink: #222c38;
  --gold: #ffd166;
  --alarm: #ff8585;
}

html, body, .game { background: var(--table); }

dialog { background: var(--panel); }
button:not(.plain, .primary, .danger) { border-color: var(--line); background: #243a51; color: var(--paper); }
button:not(.plain, .primary, .danger):hover { background: var(--line); color: var(--paper); }

/* Each builder has a color for steel, a darker one for its edges, and a lighter one for words. */
.side-you { --steel: #ee6a3a; --steel-dark: #8f2d0e; --steel-light: #ffa982; }
.side-partner { --steel: #1fb3a5; --steel-dark: #085a55; --steel-light: #74e0d3; }

.game {
  display: grid;
  grid-template-columns: minmax(0, 1fr);
  gap: 0.5rem;
  /* The river's height follows its width, so a short window gets a narrower game. */
  max-width: clamp(58rem, (100dvh - 25.5rem) * 2.8, 90rem);
  margin-inline: auto;
  padding: 0.5rem 1rem;
}

.masthead { display: flex; flex-wrap: wrap; align-items: center; gap: 0.25rem 1rem; }
.masthead h1 { margin: 0; font-size: 1.5rem; color: var(--paper); }
.masthead p { margin: 0; color: var(--soft); }
.masthead nav { display: flex; gap: 0.375rem; margin-inline-start: auto; }

.river { position: relative; }
.turn-bar { display: flex; justify-content: space-between; align-items: center; gap: 1rem; }
.tabletop { display: grid; grid-template-columns: minmax(0, 30rem) minmax(15rem, 1fr) 18rem; gap: 0.75rem 1rem; }
.in-hand { display: grid; grid-template-rows: 1fr auto; gap: 0.375rem; }

@media (max-width: 960px) {
  .tabletop { grid-template-columns: minmax(0, 30rem) minmax(15rem, 1fr); }
  .tabletop > :last-child { grid-column: 1 / -1; }
}

@media (max-width: 700px) {
  /* The gauges go below the buttons, so that the bridge and all that you play with are in sight. */
  .tabletop { display: contents; }
  .gauges, .outcome, .tabletop > :last-child { order: 1; }
  .game { padding-block-start: 0.25rem; padding-inline: 0.5rem; gap: 0.375rem; }
  .masthead { display: grid; grid-template-columns: 1fr auto; gap: 0 0.25rem; }
  .masthead h1 { font-size: 1.0625rem; line-height: 1.1; }
  .masthead p { font-size: 0.75rem; }
  .masthead nav { grid-area: 1 / 2 / 3; gap: 0.25rem; }
}

@media (prefers-reduced-motion: reduce) {
  * { animation: none !important; transition: none !important; }
}
