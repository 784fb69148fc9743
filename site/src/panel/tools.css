.tools { display: grid; grid-template-columns: repeat(12, minmax(0, 1fr)); gap: 0.4rem }

button {
  grid-column: span 6;
  height: auto;
  padding: 0.6rem 0.2rem;
  border: 1px solid var(--rule);
  background: var(--paper);
  font-size: 1rem;
}

.with-glide button:not(.turn) { grid-column: span 4 }
button.turn { grid-column: span 3; flex-direction: column; gap: 0.1rem; padding: 0.45rem 0; font-size: 0.8rem }
button:hover { border-color: var(--primary) }
button[aria-pressed="true"] { border-color: var(--primary); background: var(--primary); color: var(--primary-foreground) }

.instruction { min-height: 3em; margin: 0; color: var(--muted-foreground); line-height: 1.45 }

@media (max-width: 54rem), (max-height: 34rem) {
  .tools { display: flex; gap: 0.25rem }
  button, button.turn { flex: auto; flex-direction: column; gap: 0; min-width: 2.75rem; padding: 0.25rem 0; font-size: 0.75rem; line-height: 1.1; white-space: normal }
  .with-glide button { flex: 1; justify-content: start; min-width: min-content; padding-inline: 0.1rem }
  .instruction { min-height: 2.6em; font-size: 0.82rem; line-height: 1.3 }
}
