.panel { display: flex; flex-direction: column; gap: 0.75rem }

header { display: flex; align-items: end; justify-content: space-between; gap: 1rem }
h2 { margin: 0; font: 700 1.45rem/1.15 var(--font-heading) }

.eyebrow { margin: 0 0 0.1rem; color: var(--muted-foreground); font-size: 0.75rem; font-weight: 600; letter-spacing: 0.07em; text-transform: uppercase }
.eyebrow strong { color: var(--wrong) }

.points { margin: 0; color: var(--muted-foreground); line-height: 1.15; white-space: nowrap }
.points b { color: var(--foreground); font: 700 1.45rem/1 var(--font-heading) }

#result { margin: 0; color: var(--primary-text); font: italic 700 1.3rem/1.2 var(--font-heading); outline: none }

.notes { display: flex; flex: 1; flex-direction: column; gap: 0.75rem }

.loss { display: flex; flex: none; align-items: center; justify-content: space-between; gap: 0.5rem }
.loss button { flex: none }

footer { display: flex; flex-wrap: wrap; gap: 0.4rem }
footer button { height: 2.75rem; font-size: 1rem }
footer .primary { flex: 1 }
.hint { width: 100%; margin: 0; color: var(--muted-foreground) }

@media (width > 54rem) and (height > 34rem) {
  .panel { height: max(var(--board-size), min(34rem, 100dvh - 5rem)) }
  .notes { min-height: 0; margin: -3px; padding: 3px; overflow-y: auto }
}

@media (max-width: 54rem), (max-height: 34rem) {
  .panel { gap: 0.3rem }
  .eyebrow { margin: 0; line-height: 1.2 }
  h2, .points b { font-size: 1.15rem }
  footer { margin-top: 0.45rem }
}
