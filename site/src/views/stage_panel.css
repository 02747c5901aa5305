.toolbar { display: flex; flex-wrap: wrap; align-items: center; gap: 0.5rem }
.picture { overflow: hidden; border: 1px solid var(--border); border-radius: 0.9rem; background: var(--card) }
