.tiles { stroke: #b9ab90; stroke-width: 1.8; stroke-linejoin: round }
