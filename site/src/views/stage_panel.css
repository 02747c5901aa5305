.toolbar { display: flex; flex-wrap: wrap; align-items: center; gap: 0.5rem }

.picture {
  --walk-time: 0.45s;
  overflow: hidden;
  margin: 0;
  padding: 0;
  border: 1px solid var(--border);
  border-radius: 0.9rem;
  background: var(--card);
}

/* The risers follow a slider at once, so the singers have to as well. */
.picture.sliding { --walk-time: 0s }

.reports { display: grid; grid-template-columns: repeat(auto-fit, minmax(min(22rem, 100%), 1fr)); align-items: start; gap: 1rem }
