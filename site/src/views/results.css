p { margin: 0 }

.widened { color: var(--muted-foreground); font-size: 0.9rem }
.widened :global(math) { margin-left: 0.3em; color: var(--foreground) }
