.tools { display: flex; flex-wrap: wrap; align-items: center; gap: 0.5rem }
.tools label { margin-left: 0.5rem }
.clear { margin-left: auto }

.unreadable { display: flex; align-items: center; justify-content: space-between; gap: 0.5rem }
.unreadable span { overflow-wrap: anywhere }

.paper {
  counter-reset: exercise;
  padding: clamp(1rem, 4vw, 2.5rem);
  border: 1px solid var(--border);
  border-radius: 4px;
  background: var(--card);
  box-shadow: 0 6px 20px -12px rgb(60 40 0 / 0.35);
  font: 1.05rem var(--font-heading);
}

header {
  display: flex;
  flex-wrap: wrap;
  align-items: baseline;
  justify-content: space-between;
  gap: 0.75rem;
  margin-bottom: 1rem;
}

.name::after {
  content: "";
  display: inline-block;
  width: 12rem;
  margin-left: 0.5rem;
  border-bottom: 1px solid;
}

.paper p { margin: 0 0 0.75rem; font-style: italic }

.exercise {
  counter-increment: exercise;
  display: flex;
  flex: 1;
  align-items: baseline;
  min-width: 0;
  break-inside: avoid;
}

.exercise::before { content: counter(exercise) "."; flex: 0 0 2.2rem }
.exercise button { align-self: center }
.formula { flex: 1; padding: 0.8rem 0.1rem; overflow: auto hidden; font-size: 1.25rem }

@media print {
  .tools, .held, .paper :global(button) { display: none }
  .paper { padding: 0; border: 0; box-shadow: none }
  .questions .exercise { min-height: 3.6cm; padding-left: 0.6rem }
  .formula { container-type: inline-size }
  .answers { break-before: page }
}
