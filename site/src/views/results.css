p { margin: 0 }

.loosened { color: var(--muted-foreground); font-size: 0.9rem }
.loosened :global(math) { margin-left: 0.3em; color: var(--foreground) }
