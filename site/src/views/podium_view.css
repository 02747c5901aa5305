.podium-view { display: block; width: 100%; user-select: none }

.wall { fill: light-dark(#f3e9da, #2b2430) }
.floor { fill: light-dark(#dcc8aa, #3a3038) }
.window { fill: light-dark(#eef3f4, #3d3a58); stroke: light-dark(#e3d3ba, #221c27); stroke-width: 5 }
.lead { fill: none; stroke-width: 2.5 }
.rose { fill: light-dark(#f6dfae, #7a5a62) }
.tread { fill: light-dark(#c79d6b, #7c5f45) }
.rise { fill: light-dark(#99703f, #57412f) }

.tag { fill: #fffdf8; opacity: 0.94 }
.name { font-size: 8px; font-weight: 600; text-anchor: middle; fill: #33261f }
.name-tag { scale: var(--name-scale); transform-origin: 0 25px }

.placed { cursor: pointer; outline: none }
.placed:focus-visible { filter: drop-shadow(0 0 1px #000) drop-shadow(0 0 3px #fff) }
.ring { fill: transparent; stroke-width: 2.2 }
.marker .name { fill: #fff }
.moved .tag { fill: var(--move); opacity: 1 }
.moved .ring { stroke: var(--move) }
.selected .ring { stroke: #2b1a22 }
.selected .tag { fill: #2b1a22; opacity: 1 }
.blocked .ring { stroke: var(--flag) }
.blocked:not(.selected) .ring { stroke-dasharray: 5 2.5 }
.blocked:not(.selected) .tag { fill: var(--flag); opacity: 1 }

@media (prefers-reduced-motion: no-preference) {
  .placed { transition: transform var(--walk-time) ease }
}
