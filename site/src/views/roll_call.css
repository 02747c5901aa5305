h2 { font-size: 1.2rem }
h3 { flex-basis: 100%; font-size: 0.95rem }
p { margin: 0 }

.names { display: flex; flex-wrap: wrap; gap: 0.35rem }

.names button {
  padding: 0.3rem 0.7rem;
  border: 1px solid var(--part);
  border-radius: 1rem;
  background: color-mix(in oklab, var(--part) 22%, var(--card));
}

.names button[aria-pressed="true"] {
  border: 1px dashed var(--muted-foreground);
  background: none;
  color: var(--muted-foreground);
  text-decoration: line-through;
}

@media (pointer: coarse) {
  .names button { padding: 0.55rem 0.85rem; border-radius: 2rem }
}
