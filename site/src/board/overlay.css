.symbol, .changed, .pins { --edge: 4.5px; stroke-linecap: round }

.symbol { --tone: var(--mint); --width: 3.5px }
.patch :global(.edge) { fill: color-mix(in srgb, var(--tone) 18%, transparent) }
.badge-sign :global(.line) { fill: var(--tone) }

/* A glide's line is dashed, and its slide is a solid arrow. */
.glide:is(.found, .echo) { --tone: var(--lilac) }
.glide > :global(path) { stroke-dasharray: 14 24 }
.glide.echo > :global(path) { stroke-dasharray: 22 11 }
.slide { --width: 6px }

.echo { --width: 1.5px; --edge: 2px; opacity: 0.85 }
.draft, .held, .tested { --tone: var(--chalk) }
.missed { --tone: var(--alarm) }
.changed { --tone: var(--chalk); --width: 3px }
.draft:not(.badge-sign, .glide) :global(.line) { stroke-dasharray: 12 10 }

.pins:not(.held) { --tone: white; --width: 6px }
.held { --width: 18px }
