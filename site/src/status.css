.turn { margin: 0; color: var(--paper); }
.turn b { color: var(--steel-light); }
.lost-save { color: var(--gold); }

/* This keeps the cards from jumping as the line wraps and unwraps. */
@media (max-width: 700px) { .turn { min-height: 3lh; font-size: 0.75rem; line-height: 1.25; align-content: center; } }
