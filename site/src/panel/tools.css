.tools { display: grid; grid-template-columns: repeat(4, minmax(0, 1fr)); gap: 0.4rem }

button {
  grid-column: span 2;
  height: auto;
  padding: 0.6rem 0.2rem;
  border: 1px solid var(--rule);
  background: var(--paper);
  font-size: 1rem;
}

button.turn { grid-column: auto; flex-direction: column; gap: 0.1rem; padding: 0.45rem 0; font-size: 0.8rem }
button:hover { border-color: var(--primary) }
button[aria-pressed="true"] { border-color: var(--primary); background: var(--primary); color: var(--primary-foreground) }

.instruction { min-height: 3em; margin: 0; color: var(--muted-foreground); line-height: 1.45 }

@media (max-width: 54rem) {
  .tools { display: flex; gap: 0.25rem }
  button, button.turn { flex: auto; flex-direction: column; gap: 0; min-width: 2.75rem; padding: 0.25rem 0; font-size: 0.75rem; line-height: 1.1; white-space: normal }
  .instruction { min-height: 2.6em; font-size: 0.82rem; line-height: 1.3 }
}
