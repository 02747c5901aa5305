.robe { fill: var(--part); stroke: color-mix(in oklab, var(--part), black 28%); stroke-width: 0.8 }
.fold { fill: none; stroke: color-mix(in oklab, var(--part), black 16%); stroke-width: 1; stroke-linecap: round }
.collar { fill: #fffaf0 }
.music { fill: color-mix(in oklab, var(--part), black 55%) }
.skin { fill: #e9c9a0 }
.feature { fill: #3b2a20 }
.mouth { fill: #7d3b34 }
.shoe { fill: #352a28 }
.chair { fill: #7b5232 }
.shadow { fill: #000; opacity: 0.14 }
