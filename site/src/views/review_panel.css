ul { margin: 0; padding: 0; list-style: none }

.scores { display: flex; flex-wrap: wrap; gap: 0.5rem 2rem }
.scores strong { display: block; font: 600 1.6rem var(--font-heading); color: var(--good) }
.scores .short strong { color: var(--foreground) }

.notes { display: grid; gap: 0.4rem; padding-top: 0.75rem; border-top: 1px solid var(--border) }
.notes li { display: flex; align-items: center; gap: 0.5rem; margin: 0 }
.notes :global(svg) { flex: none }
.notes .plain { text-align: start; color: var(--foreground) }
.notes .plain:hover { text-decoration: underline }
.offer button { flex: none }

.blocked { color: var(--flag-text) }
.alone { color: var(--caution) }
.fine { color: var(--good) }
