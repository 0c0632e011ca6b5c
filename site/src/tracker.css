.tracker { display: grid; align-content: space-between; padding: 0.25rem 0.625rem 0.5rem; border-radius: 0.625rem; background: var(--panel); }
table { width: 100%; margin: 0; border-collapse: separate; border-spacing: 3px; table-layout: fixed; }
th, td { height: 1.375rem; padding: 0; border: 0; background: none; font-size: 0.75rem; text-align: center; }
th { color: var(--soft); font-weight: 400; }
th[scope="row"] { width: 3.75rem; text-align: start; }
td { border-radius: 4px; font-weight: 700; }

.legend { display: flex; gap: 0.25rem; margin: 0.25rem 3px 0; color: var(--soft); font-size: 0.75rem; white-space: nowrap; }
.legend :first-child { margin-inline-end: auto; }
.legend span + span { padding-inline: 0.375rem; border-radius: 4px; }

.is-unseen { background: #42607e; color: white; }
.is-yours { background: var(--steel-light); color: var(--ink); }
.is-played { box-shadow: inset 0 0 0 1px var(--line); color: #8196ab; font-weight: 400; text-decoration: line-through; }

/* High contrast drops backgrounds and shadows, so yours are inverted and the unseen ones boxed. */
@media (forced-colors: active) {
  .is-unseen { outline: 1px solid; outline-offset: -1px; }
  .is-yours { forced-color-adjust: none; background: CanvasText; color: Canvas; }
}
