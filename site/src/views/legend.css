.legend {
  display: flex;
  flex-wrap: wrap;
  gap: 0.25rem 1rem;
  margin: 0;
  padding: 0.5rem 1rem;
  border-top: 1px solid var(--border);
  list-style: none;
  font-size: 0.85rem;
  color: var(--muted-foreground);
}

li { display: flex; align-items: center; gap: 0.35rem; margin: 0 }
.moved { border: 2px solid var(--move-line); background: none }
