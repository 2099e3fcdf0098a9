.looser, a {
  display: flex;
  align-items: center;
  gap: 0.4rem 0.5rem;
}

.looser { flex-wrap: wrap; color: var(--muted-foreground); font-size: 0.88rem }
.looser :global(math) { math-style: compact }

a {
  max-width: 100%;
  min-height: 2.1rem;
  padding: 0.25rem 0.75rem;
  overflow: hidden;
  border: 1px solid var(--border);
  border-radius: 1.1rem;
  background: var(--card);
  color: var(--foreground);
  font-size: 0.95rem;
  text-decoration: none;
}

a:hover { border-color: var(--primary) }
small { color: var(--muted-foreground) }
