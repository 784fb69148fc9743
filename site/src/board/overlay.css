path { fill: none; stroke-linecap: round; stroke-linejoin: round }

.edge { stroke: var(--ink); stroke-width: calc(var(--width) + 4.5px) }
.line { stroke: var(--tone); stroke-width: var(--width) }

.symbol { --tone: var(--mint); --width: 3.5px }
.patch .edge { fill: color-mix(in srgb, var(--tone) 18%, transparent) }
.badge-sign .line { fill: var(--tone) }

/* A glide's line is dashed, and its slide is a solid arrow. */
.glide:is(.found, .echo) { --tone: var(--lilac) }
.glide > path { stroke-dasharray: 14 24 }
.glide.echo > path { stroke-dasharray: 22 11 }
.slide { --width: 6px }

.echo { --width: 1.5px; opacity: 0.85 }
.echo .edge { stroke-width: 3.5px }
.draft, .held, .tested { --tone: var(--chalk) }
.missed { --tone: var(--alarm) }
.changed { --tone: var(--chalk); --width: 3px }
.draft:not(.badge-sign, .glide) .line { stroke-dasharray: 12 10 }

.pins:not(.held) { --tone: white; --width: 6px }
.held { --width: 18px }

@media (max-width: 54rem), (max-height: 34rem) {
  .symbol:not(.echo) { --width: 7px }
  .slide { --width: 10px }
  .pins:not(.held) { --width: 10px }
}
