path { fill: none; stroke-linejoin: round }
.edge { stroke: var(--ink); stroke-width: calc(var(--width) + var(--edge)) }
.line { stroke: var(--tone); stroke-width: var(--width) }
