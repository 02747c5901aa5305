@import "stet/look";

@palette { color: #7b2d4e; gray: warm }

:root {
  --font-heading: "Iowan Old Style", "Palatino Linotype", Palatino, Georgia, serif;
  --flag: #cf2a27;
  --move: #1553b5;
  --move-line: light-dark(#1553b5, #9cc3ff);
  --flag-text: light-dark(#b91f1c, #ff8b84);
  --caution: light-dark(#9a5b00, #f2b84b);
  --good: light-dark(#1d7245, #74d39c);
  --page-margin: 1.5rem;
}

/* Red is kept for blocked views, so no part has it. */
.part-soprano { --part: #e2a32b }
.part-alto { --part: #2f9c8b }
.part-tenor { --part: #4d86d4 }
.part-bass { --part: #8659b0 }

.swatch { display: inline-block; flex: none; width: 0.7rem; height: 0.7rem; border-radius: 50%; background: var(--part) }

h1, h2, h3 { margin: 0; font-family: var(--font-heading) }
h2 { font-size: 1.25rem }

.empty { row-gap: 0.75rem }

/* Each screen is a wide column with a panel beside it, which goes below on a narrow window. */
.workspace {
  display: grid;
  grid-template-columns: minmax(0, 1fr) 19rem;
  align-items: start;
  gap: 1.25rem;
  max-width: 96rem;
  margin-inline: auto;
  padding: 1rem var(--page-margin) 2rem;
}

@media (max-width: 60rem) {
  :root { --page-margin: 0.75rem }
  .workspace { grid-template-columns: minmax(0, 1fr) }
  .workspace > .leading { order: -1 }
}

@media screen {
  .print-sheet { display: none }
}

@media print {
  :root { color-scheme: light }
  @page { size: landscape }
  .page:has(.print-sheet) > :not(.print-sheet) { display: none }
}
