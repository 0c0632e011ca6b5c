.welcome {
  position: absolute;
  top: 54%;
  left: 50%;
  width: min(23rem, 52%);
  translate: -50% -50%;
  padding: 0.875rem 1.125rem;
  border-radius: 0.75rem;
  background: var(--paper);
  box-shadow: 0 6px 24px #0004;
  color: var(--ink);
  text-align: center;
}

.welcome h2 { margin: 0; color: inherit; font: 700 1.375rem/1.15 var(--font-heading); }
.welcome p { margin: 0.375rem 0 0.625rem; }

.rules { width: min(48rem, 100vw - 1.5rem); max-width: none; }
.rules h2 { outline: none; }
.rules > p { color: var(--soft); }
.topics { display: grid; grid-template-columns: repeat(auto-fit, minmax(min(17rem, 100%), 1fr)); gap: 1rem 2rem; }
.topics h3 { margin: 0; color: var(--gold); font-size: 1rem; }
.topics p { margin: 0.25rem 0 0; }
.topics :global(dl.shortcuts) { margin: 0.25rem 0 0; row-gap: 0.125rem; }

@media (max-width: 700px) {
  .welcome { padding: 0.5rem; font-size: 0.75rem; line-height: 1.25; }
  .welcome h2 { font-size: 0.9375rem; }
}
