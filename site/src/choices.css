.choices { display: grid; grid-auto-rows: 1fr; gap: 0.5rem; }

.choice {
  display: grid;
  grid-template-columns: minmax(0, 1fr);
  align-content: center;
  gap: 0.125rem;
  height: auto;
  min-height: 5rem;
  padding: 0.375rem 0.75rem;
  border: 2px solid var(--steel);
  border-radius: 0.625rem;
  background: var(--panel);
  color: var(--paper);
  font-size: 0.8125rem;
  line-height: 1.35;
  text-align: start;
  white-space: pre-line;
  text-wrap: pretty;
  cursor: pointer;
}

.choice b { font-size: 1.0625rem; }
.choice:enabled b { color: var(--steel-light); }
.choice:hover:enabled { background: var(--line); }
.choice.tips { --steel: #e0314b; --steel-light: var(--alarm); border-style: dashed; background: #3d1b28; color: #ffc9c9; }

.choice:disabled {
  border-color: var(--line);
  background: none;
  color: var(--soft);
  opacity: 1;
  cursor: default;
}

@media (max-width: 700px) {
  .choices { grid-template-columns: 1fr 1fr; }
  .choice { min-height: 5.25rem; padding: 0.25rem 0.5rem; font-size: 0.75rem; line-height: 1.25; }
  .choice b { font-size: 1rem; }
}
