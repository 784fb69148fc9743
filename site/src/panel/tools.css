.tools { display: grid; grid-template-columns: repeat(12, minmax(0, 1fr)); gap: 0.4rem }

button {
  grid-column: span 6;
  height: auto;
  padding: 0.6rem 0.2rem;
  border: 1px solid var(--rule);
  background: var(--paper);
  font-size: 1rem;
}

.with-glide button:not(.turn) { grid-column: span 4 }
button.turn { grid-column: span 3; flex-direction: column; gap: 0.1rem; padding: 0.45rem 0; font-size: 0.8rem }
button:hover { border-color: var(--primary) }
button[aria-pressed="true"] { border-color: var(--primary); background: var(--primary); color: var(--primary-foreground) }

.instruction { min-height: 3em; margin: 0; color: var(--muted-foreground); line-height: 1.45 }
