.step { fill: light-dark(#ecdcc3, #3b3138); stroke: light-dark(#d2b890, #57474c); stroke-width: 1.5 }
.step.floor { fill: none; stroke: none }
.row-name { font-size: 13px; text-anchor: end; fill: var(--muted-foreground) }
.place-number { font-size: 13px; font-weight: 600; text-anchor: middle; fill: var(--foreground); pointer-events: none }
.place { fill: none; stroke: light-dark(#c4ab85, #6a595c); stroke-dasharray: 3 4 }

.sight { stroke: light-dark(#e6d8c0, #3b3138) }
.sight.selected { stroke: var(--good); stroke-width: 2.5 }
.sight.blocked { stroke: var(--flag); stroke-width: 2; stroke-dasharray: 7 4 }

.you rect { fill: var(--primary) }
.you text { font-size: 15px; font-weight: 600; text-anchor: middle; fill: var(--primary-foreground) }
.you { cursor: grab; touch-action: none }

.arrow { fill: var(--move-line); stroke: var(--move-line); stroke-width: 2.5; stroke-linejoin: round; pointer-events: none }
