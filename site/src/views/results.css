header, .pager {
  display: flex;
  flex-wrap: wrap;
  align-items: center;
  justify-content: space-between;
  gap: 0.4rem;
}

.pager { margin-left: auto }
header { min-height: 2rem }
p { margin: 0 }

.range, .widened { color: var(--muted-foreground); font-size: 0.9rem }
.widened :global(math) { margin-left: 0.3em; color: var(--foreground) }
