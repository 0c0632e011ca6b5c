.outcome { display: grid; grid-template-columns: minmax(24rem, 2fr) minmax(0, 3fr); gap: 0.5rem; animation: arrive 0.6s; }
section { padding: 0.75rem 1.25rem; border-radius: 0.625rem; background: var(--panel); outline: none; }
h2, p, ol { margin: 0; }

/* A long debrief mustn't push the verdict out of sight. */
.verdict { display: grid; align-self: start; gap: 0.75rem; }
.verdict h2, .verdict .stars { font-size: 2rem; }
.verdict h2 { color: var(--paper); }
.verdict p { font-size: 1rem; }

.stars { color: #8196ab; line-height: 1; white-space: nowrap; }
.earned { color: var(--gold); }

.debrief { display: grid; grid-template: auto 1fr / 1fr auto; gap: 0.25rem 0.75rem; color: var(--soft); font-size: 0.8125rem; line-height: 1.35; }
.debrief h2 { color: var(--steel-light); font-size: 1.125rem; }
.debrief ol { padding-inline-start: 1.25rem; }
.debrief li { margin: 0; }
.debrief b { color: var(--paper); font-weight: 400; }

.held { display: grid; grid-area: 1 / 2 / 3; grid-template-columns: repeat(2, 3.75rem); align-content: start; gap: 0.25rem; }
.held p { grid-column: 1 / -1; }

@media (max-width: 960px) { .outcome { grid-template-columns: minmax(0, 1fr); } }

@media (max-width: 700px) {
  .verdict h2, .verdict .stars { font-size: 1.5rem; }
  .debrief { grid-template: none; }
  .held { grid-area: auto; grid-template-columns: repeat(4, 3.75rem); }
}

@keyframes arrive { from { opacity: 0; } }
