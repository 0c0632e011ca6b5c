.flag-setting { display: grid; grid-template-columns: minmax(0, 1fr) auto; gap: 0.25rem; }
.settings { display: grid; grid-template-columns: 3.25rem repeat(9, minmax(0, 1fr)); gap: 0.125rem; }

.caption { display: flex; grid-column: 1 / -1; justify-content: space-between; margin: 0; color: var(--soft); font-size: 0.75rem; line-height: 1.2; }
.caption b { color: var(--steel-light); }

.setting {
  position: relative;
  display: grid;
  grid-template: 1fr 0.625rem / minmax(0, 1fr);
  place-items: center;
  gap: 0;
  width: auto;
  height: 2.25rem;
  margin: 0;
  border: 1px dashed #5b7590;
  border-radius: 0.375rem;
  color: var(--soft);
  font-size: 1rem;
  font-weight: 700;
  line-height: 1;
  text-align: center;
}

.setting:first-of-type { grid-template-rows: 1fr; font-size: 0.6875rem; line-height: 1.15; }
.setting:first-of-type, .in-reach { border-style: solid; background: #243a51; color: var(--paper); }
.reach-mark { align-self: start; font-size: 0.5rem; }

/* The radio button covers its whole tile, unseen. */
.setting input { position: absolute; inset: -1px; width: calc(100% + 2px); height: calc(100% + 2px); margin: 0; opacity: 0; cursor: pointer; }
.setting input:disabled { cursor: default; }
.setting:has(:enabled:hover) { border-color: var(--steel-light); }
.setting:has(:checked) { border: 1px solid var(--steel); background: var(--steel-light); color: var(--ink); }
.setting:has(:focus-visible) { z-index: 1; outline: 2px solid white; outline-offset: 1px; }
.setting:has(:disabled) { opacity: 0.6; }

/* The switch is no taller than the setting beside it, since a small phone has no height to spare. */
.insist {
  display: grid;
  grid-template-columns: minmax(0, 1fr);
  align-content: center;
  justify-items: center;
  gap: 0.25rem;
  width: 2.625rem;
  margin: 0;
  border-radius: 0.375rem;
  background: #243a51;
  color: var(--steel-light);
  font-size: 0.75rem;
  font-weight: 700;
  line-height: 1.2;
  cursor: pointer;
}

.insist input { margin: 0; }
.insist input:checked { background-color: var(--steel); }
.insist:has(:disabled) { background: none; color: var(--soft); cursor: default; }

@media (forced-colors: active) { .setting:has(:checked) { border-width: 3px; } }
