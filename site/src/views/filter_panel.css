h2, header {
  display: flex;
  align-items: baseline;
  justify-content: space-between;
}

h2 { margin: 0 0 0.3rem; font: 700 1.15rem var(--font-heading) }
h2 small { color: var(--muted-foreground); font: 0.85rem var(--font-sans) }

h3 {
  margin: 0.6rem 0 0.2rem;
  color: var(--muted-foreground);
  font-size: 0.72rem;
  letter-spacing: 0.07em;
  text-transform: uppercase;
}

header button { font-size: 0.8rem }
.hint { margin: 0.2rem 0 1.1rem; color: var(--muted-foreground); font-size: 0.8rem }

.topic label {
  display: flex;
  align-items: center;
  gap: 0.55rem;
  width: auto;
  height: 1.85rem;
  margin: 0 -0.4rem;
  padding: 0 0.4rem;
  border-radius: 6px;
  cursor: pointer;
}

.topic input { margin: 0 }
.topic label:hover { background: var(--card) }
label:not(:has(:checked)) .title { color: var(--muted-foreground); text-decoration: line-through }

.sample { margin-left: auto; color: var(--muted-foreground); font-size: 0.85rem }
.sample :global(math) { math-style: compact }

.fold { display: none }

@media (max-width: 56rem) {
  .fold { display: flex; width: 100% }
  .folded { display: none; padding: 1rem 0.5rem 0 }
  .open .folded { display: block }
  .topic label { height: 2.4rem }
}
