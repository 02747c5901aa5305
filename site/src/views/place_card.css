.place-card { cursor: pointer; outline: none; color: var(--foreground) }
rect { fill: color-mix(in oklab, var(--part) 30%, var(--card)); stroke: var(--part); stroke-width: 1.5 }
text { text-anchor: middle; fill: currentColor }
.name { font-size: 14px; font-weight: 600 }
.letter { font-size: 11px }
.sign { font-size: 12px }

.moved rect { stroke: var(--move-line); stroke-width: 3 }
.place-card:hover rect { stroke-width: 3 }
.place-card[aria-pressed="true"] rect, .place-card:focus-visible rect { stroke: var(--foreground); stroke-width: 3.5 }
.place-card.blocked:not(:focus-visible) rect { stroke: var(--flag); stroke-width: 3.5 }
.place-card.blocked[aria-pressed="false"] rect { stroke-dasharray: 7 3 }

@media (prefers-reduced-motion: no-preference) {
  .place-card { transition: transform var(--walk-time) ease }
}
