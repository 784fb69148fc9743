.tiles { stroke: var(--grout, #b9ab90); stroke-width: 1.8; stroke-linejoin: round }
