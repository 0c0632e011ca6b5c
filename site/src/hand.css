.hand { display: grid; grid-template-columns: repeat(4, minmax(0, 1fr)); gap: 0.5rem; outline: none; }

.playing-card {
  display: flex;
  flex-direction: column;
  align-items: stretch;
  justify-content: space-between;
  gap: 0;
  height: auto;
  padding: 0.375rem;
  border-radius: 0.625rem;
  background: var(--paper);
  color: var(--ink);
  box-shadow: 0 3px 8px #0008;
  cursor: pointer;
  transition: translate 0.15s, box-shadow 0.15s;
  animation: deal 0.4s ease-out;
}

.playing-card:hover { translate: 0 -3px; }
.playing-card:focus-visible { outline: 2px solid white; outline-offset: 4px; }
.playing-card[aria-pressed="true"] { translate: 0 -5px; box-shadow: 0 0 0 4px var(--steel), 0 8px 18px #000a; }
.playing-card svg { width: 100%; height: auto; margin-bottom: 0.25rem; border-radius: 0.375rem; background: #dcebf0; }

.figure { display: flex; justify-content: space-between; align-items: baseline; padding-inline: 0.25rem; font-size: 0.8125rem; line-height: 1.35; }
.figure + .figure { border-top: 1px solid #0002; }
.figure b { font-size: 1.0625rem; }

@keyframes deal { from { opacity: 0; transform: translateX(2rem) rotate(6deg); } }

.partners-hand { display: flex; flex: none; align-items: center; gap: 0.25rem; color: var(--steel-light); }

.card-back {
  width: 1.125rem;
  height: 1.625rem;
  border: 1.5px solid var(--paper);
  border-radius: 3px;
  background: repeating-linear-gradient(45deg, var(--steel) 0 3px, var(--steel-dark) 3px 5px);
}

.thinking .card-back { animation: riffle 0.4s ease-in-out infinite alternate; }

@keyframes riffle { to { translate: 0 -5px; } }

.revealed-card { padding: 0.125rem; border-radius: 0.375rem; background: var(--paper); color: var(--ink); font-size: 0.6875rem; text-align: center; }
.revealed-card svg { display: block; width: 100%; }

@media (max-width: 700px) {
  .hand { padding-block-start: 0.25rem; }
  .playing-card { padding: 0.25rem; }
  .playing-card svg { height: 2.75rem; margin-bottom: 0.125rem; }
  .figure { font-size: 0.75rem; line-height: 1.15; }
  .figure b { font-size: 0.9375rem; }
}
