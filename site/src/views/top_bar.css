header {
  display: flex;
  flex-wrap: wrap;
  align-items: center;
  gap: 0.25rem 2rem;
  padding: 0.6rem var(--page-margin);
  border-bottom: 1px solid var(--border);
  background: var(--card);
}

h1 { display: flex; align-items: center; gap: 0.5rem; font-size: 1.35rem; color: var(--primary-text) }
.tools { display: flex; align-items: center; gap: 0.25rem; margin-inline-start: auto }
.segmented { margin-inline-end: 0.5rem }
.screens { border: 0; box-shadow: none; font-size: 1rem }

@media (max-width: 40rem) {
  header { column-gap: 0.25rem; padding-bottom: 0 }
  h1 { gap: 0.3rem; font-size: 1.15rem }
  .segmented { margin: 0 }
  .screens { order: 1; flex-basis: 100%; justify-content: space-around }
}
