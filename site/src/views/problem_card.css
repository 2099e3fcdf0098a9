.problem {
  display: grid;
  grid-template-columns: minmax(1.75rem, auto) minmax(0, 1fr) auto;
  align-items: center;
  gap: 0.15rem 0.75rem;
  padding: 0.7rem 1.25rem 0.8rem;
  border: 1px solid var(--border);
  border-radius: 12px;
  background: var(--card);
}

.label {
  color: var(--muted-foreground);
  font: italic 1.1rem var(--font-heading);
}

.question {
  padding: 0.45rem 0.1rem;
  overflow: auto hidden;
  font-size: 1.5rem;
}

.actions { display: flex; flex-wrap: wrap; gap: 0.25rem }
.add { min-width: 5.2rem }

.needs {
  display: flex;
  flex-wrap: wrap;
  grid-column: 2 / -1;
  gap: 0.3rem;
  margin: 0;
  padding: 0;
  list-style: none;
}

.needs li {
  margin: 0;
  padding: 0.05rem 0.5rem;
  border-radius: 1rem;
  color: var(--muted-foreground);
  font-size: 0.78rem;
}

.rule { background: var(--muted) }

@media (max-width: 40rem) {
  .problem { grid-template-columns: auto minmax(0, 1fr); padding-inline: 0.9rem }
  .actions { grid-area: 3 / 1 / auto / -1; justify-content: end; margin-top: 0.4rem }
}

@media print {
  .question { container-type: inline-size }
}
