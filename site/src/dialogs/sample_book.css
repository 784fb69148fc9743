.samples { display: grid; grid-template-columns: repeat(auto-fill, minmax(5.6rem, 1fr)); gap: 0.7rem; margin: 0.9rem 0 0; padding: 0; list-style: none }
.samples li { margin: 0 }
.samples p { margin: 0.3rem 0 0; color: var(--muted-foreground); font-size: 0.8rem; text-align: center }
.samples b { color: var(--foreground) }

.swatch { display: block; width: 100%; aspect-ratio: 1; border-radius: 6px; background: var(--plaster) }
.flawless { box-shadow: 0 0 0 2px var(--paper), 0 0 0 4px #d9a226 }
.blank { border: 1px dashed var(--rule); background: var(--plaster) url(/star.svg) center / 35% no-repeat; background-blend-mode: soft-light }
