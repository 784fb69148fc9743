/* It's as high as the board. Beside a low board it takes up to 34rem, as far as the window allows. */
.panel {
  display: flex;
  flex-direction: column;
  gap: 0.75rem;
  height: max(var(--board-size), min(34rem, 100dvh - var(--masthead-height) - 0.5rem));
}

header { display: flex; align-items: end; justify-content: space-between; gap: 1rem }
h2 { margin: 0; font: 700 1.45rem/1.15 var(--font-heading) }

.eyebrow { margin: 0 0 0.1rem; color: var(--muted-foreground); font-size: 0.75rem; font-weight: 600; letter-spacing: 0.07em; text-transform: uppercase }
.eyebrow strong { color: var(--wrong) }

.points { margin: 0; color: var(--muted-foreground); line-height: 1.15; white-space: nowrap }
.points b { color: var(--foreground); font: 700 1.45rem/1 var(--font-heading) }

#result { margin: 0; color: var(--primary-text); font: italic 700 1.3rem/1.2 var(--font-heading); outline: none }

/* Only the notes scroll. Their padding keeps a focus ring from being cut off. */
.notes { display: flex; flex: 1; flex-direction: column; gap: 0.75rem; min-height: 0; margin: -3px; padding: 3px; overflow-y: auto }

.loss { display: flex; flex: none; align-items: center; justify-content: space-between; gap: 0.5rem }
.loss button { flex: none }

footer { display: flex; flex-wrap: wrap; gap: 0.4rem }
footer button { height: 2.75rem; font-size: 1rem }
footer .primary { flex: 1 }
.hint { width: 100%; margin: 0; color: var(--muted-foreground) }
