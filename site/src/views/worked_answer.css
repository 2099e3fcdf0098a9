.working {
  grid-column: 2 / -1;
  margin: 0.7rem 0 0;
  padding: 0;
  list-style: none;
}

li {
  display: flex;
  flex-wrap: wrap;
  align-items: center;
  column-gap: 1rem;
  margin: 0;
  padding: 0.1rem 0.6rem;
  border-top: 1px dashed var(--border);
}

li:last-child {
  border-top: 0;
  border-radius: 8px;
  background: color-mix(in srgb, var(--primary) 11%, transparent);
}

.line {
  padding: 0.5rem 0.1rem;
  overflow: auto hidden;
  font-size: 1.1rem;
  white-space: nowrap;
}

.equals { margin-right: 0.6rem }

small {
  margin-left: auto;
  color: var(--muted-foreground);
  font-size: 0.8rem;
  text-align: right;
}

@media (max-width: 40rem) {
  .working { grid-column: 1 / -1 }
}
