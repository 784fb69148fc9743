/* A verdict goes above any other note, so that nothing pushes it out of view. */
.note.verdict { order: -1; display: flex; flex-direction: column; justify-content: space-between; gap: 0.4rem }

.note.is-waiting { --tone: var(--muted-foreground) }
.note.is-found { --tone: var(--right) }
.note.is-partial, .note.is-known, .note.is-needless, .note.is-refused { --tone: var(--gold) }
.note.is-wrong { --tone: var(--wrong) }
.note.verdict:not(.is-waiting) { background: color-mix(in srgb, var(--tone) 7%, var(--paper)) }

h3 { display: flex; justify-content: space-between; gap: 0.5rem }

label { display: flex; align-items: center; gap: 0.75rem; color: var(--muted-foreground); font-size: 0.85rem; font-weight: 400; white-space: nowrap }
input { flex: 1; min-width: 0 }
