.choices { display: grid; grid-auto-rows: 1fr; gap: 0.5rem; }

.choice {
  display: grid;
  grid-template-columns: minmax(0, 1fr);
  align-content: center;
  gap: 0.125rem;
  height: auto;
  min-height: 5rem;
  padding: 0.375rem 0.75rem;
  border: 2px solid var(--steel);
  border-radius: 0.625rem;
  background: color-mix(in srgb, var(--steel) 20%, var(--panel));
  color: var(--paper);
  font-size: 0.8125rem;
  line-height: 1.35;
  text-align: start;
  white-space: pre-line;
  cursor: pointer;
}

.choice b { font-size: 1.0625rem; }
.choice:hover:enabled { background: color-mix(in srgb, var(--steel) 40%, var(--panel)); }
.choice.tips { --steel: #e0314b; border-style: dashed; color: #ffc9c9; }

.choice:disabled {
  border-color: var(--line);
  background: none;
  color: var(--soft);
  opacity: 1;
  cursor: default;
}

@media (max-width: 700px) {
  .choices { grid-template-columns: 1fr 1fr; }
  .choice { min-height: 6rem; }
}
