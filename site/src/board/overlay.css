path { fill: none; stroke-linecap: round; stroke-linejoin: round }

.edge { stroke: var(--ink); stroke-width: calc(var(--width) + 4.5px) }
.line { stroke: var(--tone); stroke-width: var(--width) }

.symbol, .pins { --tone: white; --width: 4px }
.patch .edge { fill: color-mix(in srgb, var(--tone) 28%, transparent) }
.badge-sign .line { fill: var(--tone) }

.echo { --width: 1.5px; opacity: 0.8 }
.echo .edge { stroke-width: 4px }
.draft, .held, .tested { --tone: #ffe45e }
.missed { --tone: var(--alarm) }
.changed { --tone: #ffe45e; --width: 3px }
.draft:not(.badge-sign) .line { stroke-dasharray: 12 10 }

.pins { --width: 6px }
.held { --width: 18px }

@media (max-width: 54rem) {
  .symbol:not(.echo) { --width: 7px }
  .pins:not(.held) { --width: 10px }
}
