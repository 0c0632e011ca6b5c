.gauges { display: grid; grid-template-columns: minmax(0, 1fr) auto minmax(0, 1fr); gap: 0.5rem; }
.gauge, .standing { margin: 0; padding: 0.5rem 0.875rem; border-radius: 0.625rem; background: var(--panel); }
.gauge.tipped { --steel: #e0314b; --steel-light: var(--alarm); }

h2, p, dd { margin: 0; }
h2 { color: var(--steel-light); font: inherit; font-weight: 700; letter-spacing: 0; }
.reading { display: flex; flex-wrap: wrap; justify-content: space-between; align-items: baseline; column-gap: 0.5rem; }
.load, .flags, .sum, dt { color: var(--soft); }
.load b { color: white; font-size: 1.125rem; line-height: 1.2; }
.flags, .sum { font-size: 0.8125rem; line-height: 1.3; }
.flags b { color: var(--steel-light); }

.track {
  position: relative;
  height: 0.625rem;
  margin-block: 0.375rem;
  border-radius: 1rem;
  background: linear-gradient(90deg, #a3303f 10%, var(--line) 10% 90%, #a3303f 90%);
}

.fill, .needle { position: absolute; transition: left 0.6s, right 0.6s; }
.fill { inset-block: 0; background: var(--steel); }
.needle { inset-block: -4px; width: 4px; margin-left: -2px; border-radius: 2px; background: white; }

.standing { display: flex; justify-content: space-around; align-items: center; gap: 1.25rem; padding-inline: 1.25rem; text-align: center; }
.standing div { display: block; }
dt { font-size: 0.8125rem; }
dd { color: var(--paper); font-size: 1.75rem; font-weight: 700; line-height: 1.15; }

@media (max-width: 700px) {
  .gauges { grid-template-columns: repeat(2, minmax(0, 1fr)); }
  .gauge { padding: 0.375rem 0.625rem; }
  .reading { display: block; line-height: 1.2; }
  .flags, .sum { font-size: 0.75rem; line-height: 1.2; }
  .sum { min-height: 2lh; }
  .standing { grid-area: 1 / 1 / 2 / 3; gap: 0.5rem; padding: 0.25rem 0.5rem; }
  .standing div { display: flex; align-items: baseline; gap: 0.375rem; }
  dd { font-size: 1.125rem; }
}

/* High contrast would drop these backgrounds, so they're kept, in the theme's own colors. */
@media (forced-colors: active) {
  .track {
    forced-color-adjust: none;
    outline: 1px solid CanvasText;
    background: linear-gradient(90deg, CanvasText 10%, Canvas 10% 90%, CanvasText 90%);
  }

  .fill { background: Highlight; }
  .needle { outline: 1px solid Canvas; background: CanvasText; }
}
