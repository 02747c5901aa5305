.notice {
  display: flex;
  flex-wrap: wrap;
  justify-content: center;
  text-align: center;
  gap: 0 0.6rem;
  max-width: none;
  margin: 0;
  padding: 0.4rem var(--page-margin);
  background: color-mix(in oklab, var(--primary) 10%, var(--card));
}
