.search {
  display: grid;
  grid-template-columns: minmax(0, 5fr) minmax(0, 3fr);
  gap: 0.75rem 1.25rem;
  padding: 1.1rem 1.25rem 0.8rem;
  border: 1px solid var(--border);
  border-radius: 14px;
  background: var(--card);
  box-shadow: 0 6px 20px -12px rgb(60 40 0 / 0.35);
}

label { font-weight: 600 }

input {
  height: 3rem;
  font: 1.25rem var(--font-typed);
}

.legend, .examples {
  display: flex;
  flex-wrap: wrap;
  align-items: baseline;
  gap: 0.35rem 1rem;
  color: var(--muted-foreground);
  font-size: 0.8rem;
}

.legend { margin: 0.6rem 0 0; padding: 0; list-style: none }
.legend li { margin: 0 }
.legend code { color: var(--foreground); font-weight: 700 }

/* The formula is drawn on squared paper. */
#reading {
  --line: color-mix(in srgb, var(--primary) 9%, transparent) 1px, transparent 0;
  display: grid;
  place-items: safe center;
  min-height: 5.5rem;
  padding: 0.6rem 0.9rem;
  overflow-x: auto;
  border-radius: 8px;
  background: linear-gradient(var(--line)), linear-gradient(90deg, var(--line));
  background-position: center;
  background-size: 16px 16px;
  font-size: 1.75rem;
}

#reading p { margin: 0; font-size: 0.9rem; text-align: center }

.examples {
  grid-column: 1 / -1;
  padding-top: 0.7rem;
  border-top: 1px solid var(--border);
  column-gap: 0.5rem;
}

.examples a {
  padding: 0.15rem 0.6rem;
  border-radius: 1rem;
  background: var(--muted);
  font-family: var(--font-typed);
  text-decoration: none;
}

.examples a:hover { background: var(--highlighter) }

@media (max-width: 40rem) {
  .search { grid-template-columns: minmax(0, 1fr) }
  .examples { flex-wrap: nowrap; overflow-x: auto; white-space: nowrap }
}
