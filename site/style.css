@import "stet/look";

@palette { color: #27509b; gray: warm }

:root {
  --font-heading: "Iowan Old Style", "Palatino Linotype", Georgia, "Liberation Serif", serif;
  --font-typed: ui-monospace, Menlo, Consolas, "DejaVu Sans Mono", monospace;
  --highlighter: light-dark(#fff0a3, #51430f);
}

@media screen {
  :root, body { background: light-dark(#f8f4ea, #171613) }
}

.page {
  display: grid;
  grid-template-columns: 16.5rem minmax(0, 1fr);
  align-items: start;
  gap: 1.1rem 2rem;
  max-width: 76rem;
  margin: 0 auto;
  padding: 1.25rem 1.5rem 4rem;
}

.masthead {
  display: flex;
  flex-wrap: wrap;
  grid-column: 1 / -1;
  align-items: end;
  justify-content: space-between;
  gap: 0.5rem;
}

.masthead h1 { margin: 0; font-size: clamp(1.6rem, 7vw, 2.1rem) }
.masthead p { margin: 0.15rem 0 0; color: var(--muted-foreground) }

.masthead mark {
  padding: 0 0.15em;
  border-radius: 0.2em;
  background: var(--highlighter);
  color: inherit;
}

.column, .fresh, .results, .missed {
  display: grid;
  grid-template-columns: minmax(0, 1fr);
  gap: 0.6rem;
}

.column { gap: 1.1rem }
.column h2 { margin: 0; font: 700 1.4rem var(--font-heading) }

.fresh > header, .results > header {
  display: flex;
  flex-wrap: wrap;
  align-items: center;
  justify-content: space-between;
  gap: 0.4rem;
  min-height: 2rem;
}

.held {
  margin: 0;
  padding: 0.5rem 0.9rem;
  border: 1px dashed var(--input);
  border-radius: 10px;
  color: var(--muted-foreground);
  font-size: 0.88rem;
}

@media (max-width: 56rem) {
  .page { grid-template-columns: minmax(0, 1fr); padding-inline: 0.9rem }
}

@media print {
  .page { display: block; padding: 0 }
  .masthead, aside, .search, .pager, .actions, .looser { display: none !important }
}
