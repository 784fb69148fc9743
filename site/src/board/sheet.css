.sheet { animation: appear 0.2s; transition: opacity 0.45s, visibility 0.45s }
.lifted { opacity: 0; visibility: hidden }

.paper { fill: rgb(255 255 255 / 0.22) }
.tracing { --grout: var(--ink); opacity: 0.58 }
.rim circle { fill: none; stroke: white; stroke-width: 5 }
.rim .shadow { stroke: rgb(20 15 10 / 0.6); stroke-width: 11 }
.rim path { fill: white; stroke: rgb(20 15 10 / 0.6); stroke-width: 3; stroke-linejoin: round }

.clashes { animation: appear 0.35s }
.veil { fill: rgb(250 245 235 / 0.6) }
.above { stroke: white; stroke-width: 1.5 }
.inlay { stroke: #b9ab90; stroke-width: 1.8; stroke-linejoin: round }
.rings, .traced-inlay { --tone: var(--alarm); --edge: 3px }
.rings { --width: 3.5px }
.traced-inlay { --width: 2.6px; stroke-dasharray: 7 4 }

@keyframes appear { from { opacity: 0 } }
