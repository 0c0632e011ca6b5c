h2 { outline: none; }
.warning { margin: 0; }

.crossings { display: grid; gap: 0.375rem; }

.crossing {
  display: grid;
  grid-template-columns: auto 1fr auto;
  align-items: center;
  gap: 0.75rem;
  width: 100%;
  padding: 0.5rem 0.75rem;
  border: 1px solid var(--line);
  border-radius: 0.625rem;
  font-size: 1rem;
  cursor: pointer;
}

.crossing:has(:checked) { border-color: var(--gold); background: #ffffff0d; }
.crossing small { display: block; color: var(--soft); }
