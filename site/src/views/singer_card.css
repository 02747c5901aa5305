.singer-card { display: grid; grid-template-columns: minmax(0, 1fr); gap: 0.5rem; border-color: var(--primary) }
header { display: flex; align-items: center; justify-content: space-between; margin: 0 }
h2 { font-size: 1.2rem; overflow-wrap: anywhere }
p { margin: 0 }
form { display: grid; grid-template-columns: minmax(0, 1fr) auto; gap: 0.5rem }
select { width: 100% }
.blocked { color: var(--flag-text); font-weight: 600 }

/* With no room beside the picture, the card stays at the bottom of the window. */
@media (max-width: 60rem) {
  .singer-card { position: fixed; inset: auto 0.5rem 0.5rem auto; z-index: 5; width: min(24rem, 100vw - 1rem); box-shadow: 0 0.5rem 2rem #0005 }
}
