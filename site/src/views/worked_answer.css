.working {
  grid-column: 2 / -1;
  margin: 0.7rem 0 0;
  padding: 0;
  list-style: none;
}

li {
  display: flex;
  flex-wrap: wrap;
  align-items: center;
  column-gap: 1rem;
  margin: 0;
  padding: 0.1rem 0.6rem;
  border-top: 1px dashed var(--border);
}

li:last-child {
  border-top: 0;
  border-radius: 8px;
  background: color-mix(in srgb, var(--primary) 11%, transparent);
}

.line {
  padding: 0.5rem 0.1rem;
  overflow: auto hidden;
  font-size: 1.1rem;
  white-space: nowrap;
}

/* A shadow at the right edge shows that a long line scrolls. The line's end covers it. */
li:not(:last-child) .line {
  background:
    linear-gradient(to left, var(--card) 50%, transparent) right / 2rem 100% no-repeat local,
    linear-gradient(to left, var(--input), transparent) right / 0.6rem 100% no-repeat scroll;
}

.equals { margin-right: 0.6rem }

small {
  margin-left: auto;
  color: var(--muted-foreground);
  font-size: 0.8rem;
  text-align: right;
}

@media (max-width: 40rem) {
  .working { grid-column: 1 / -1 }
  li { padding-inline: 0.2rem }
  .line { font-size: 0.9rem }
}

@media print {
  li { container-type: inline-size }
}
