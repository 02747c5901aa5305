.scroller { overflow-x: auto; background: light-dark(#faf4ea, #241f27) }

.floor-plan {
  display: block;
  width: 100%;
  max-width: var(--natural-width);
  margin-inline: auto;
  user-select: none;
}

/* The plan scrolls sideways before its names get too small to read. */
@media screen {
  .floor-plan { min-width: calc(var(--natural-width) * 0.68) }
}

.carried { --walk-time: 0s; pointer-events: none; opacity: 0.9 }
.target { fill: none; stroke: var(--primary-text); stroke-width: 6 }
