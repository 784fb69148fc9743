.panel { display: flex; flex-direction: column; gap: 0.8rem; min-height: 0 }

header { display: flex; align-items: end; justify-content: space-between; gap: 1rem }
h2 { margin: 0; font: 700 1.45rem/1.15 var(--font-heading) }
.points { margin: 0; font-weight: 600; white-space: nowrap; font-variant-numeric: tabular-nums }
