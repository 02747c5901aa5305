svg { display: block; width: 100%; max-height: 8.5rem }

.block { fill: light-dark(#c79d6b, #7c5f45) }
.body { fill: var(--part) }
.head { fill: #e0b98a }
.director { --part: var(--primary) }
.head-aside .head { opacity: 0.3 }
.blocking .body, .blocking .head { stroke: var(--flag); stroke-width: 4 }

line { stroke: var(--good); stroke-width: 3.5; stroke-linecap: round }
line.blocked { stroke: var(--flag); stroke-dasharray: 10 9 }
