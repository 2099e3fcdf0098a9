.results {
  display: grid;
  grid-template-columns: minmax(0, 1fr);
  gap: 0.6rem;
}

header, .pager {
  display: flex;
  flex-wrap: wrap;
  align-items: center;
  justify-content: space-between;
  gap: 0.4rem;
}

header { min-height: 2rem }
h2 { margin: 0; font: 700 1.4rem var(--font-heading) }
p { margin: 0 }

.range, .widened { color: var(--muted-foreground); font-size: 0.9rem }
.widened :global(math) { margin-left: 0.3em; color: var(--foreground) }
