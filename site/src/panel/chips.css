h3 { margin: 0 0 0.4rem; color: var(--muted-foreground); font-size: 0.75rem; letter-spacing: 0.07em; text-transform: uppercase }
ul { display: flex; flex-wrap: wrap; gap: 0.3rem; margin: 0; padding: 0; list-style: none }

li { --tone: var(--gold); margin: 0 }
.is-found { --tone: var(--right) }
.is-wrong { --tone: var(--wrong) }

button {
  gap: 0.3rem;
  height: 1.9rem;
  min-height: 0;
  padding: 0 0.6rem 0 0.45rem;
  border: 1px solid var(--rule);
  border-radius: 1rem;
  background: var(--paper);
  font-size: 0.82rem;
}

button:hover, button[aria-pressed="true"] { border-color: var(--tone); background: color-mix(in srgb, var(--tone) 12%, var(--paper)) }
button :global(svg) { width: 1rem; height: 1rem; color: var(--tone) }
b { color: var(--tone) }
