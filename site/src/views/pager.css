.pager {
  display: flex;
  flex-wrap: wrap;
  align-items: center;
  gap: 0.4rem;
  margin-left: auto;
}

.range { color: var(--muted-foreground); font-size: 0.9rem }
