/* This lies over the foot of the panel and dims nothing, so that she sees each choice on the board. */
dialog.leaf.glazes {
  container-type: inline-size;
  width: min(25rem, 100vw);
  max-height: 100dvh;
  margin: auto max(0px, 50vw - var(--board-size) / 2 - 13.5rem) 0 auto;
  padding: 0.8rem;
  border-radius: var(--radius) var(--radius) 0 0;
}

dialog.glazes::backdrop { background: none; backdrop-filter: none }

.glazes :global(header) { gap: 0.4rem }
.glazes :global(h2) { flex: 1 }

fieldset { display: grid; gap: 0.1rem 0; margin: 0; padding: 0; border: 0 }
legend { margin: 0 0 0.2rem; padding: 0; font-size: 0.85rem }
.seven { grid-template-columns: repeat(7, 1fr) }
.shelf { grid-template-columns: repeat(6, 1fr) }

.shade { position: relative; display: grid; gap: 0.1rem; margin: 0; padding: 0.25rem 0.15rem 0.15rem; border-radius: 6px; font-size: 0.72rem; line-height: 1.2; text-align: center }
.shade[aria-pressed="true"] { background: var(--plaster); box-shadow: inset 0 0 0 2px var(--foreground) }
.tile { justify-self: center; width: 2.4rem; height: 2.4rem; border-radius: 4px; box-shadow: 0 0 0 1px var(--muted-foreground) }

.taken { position: absolute; top: 0.1rem; right: 0.15rem; display: flex; padding: 2px; border-radius: 50%; background: var(--paper); box-shadow: 0 0 0 1px var(--rule) }
.taken :global(svg), #trade :global(svg) { width: 0.75rem; height: 0.75rem }
#trade { display: flex; align-items: center; gap: 0.4rem; font-size: 0.78rem }

@media (max-width: 54rem), (max-height: 34rem) {
  dialog.leaf.glazes { margin-inline: auto; padding: 0.2rem 0.6rem 0.4rem }
  dialog.leaf.glazes[open] { gap: 0.25rem }
  legend { margin: 0 }
  .tile { height: 1.4rem }
}

/* In a small sideways window, it keeps to the panel's column. */
@media (orientation: landscape) and (min-width: 33rem) and ((max-width: 54rem) or (max-height: 34rem)) {
  dialog.leaf.glazes {
    width: calc(var(--page-width) - var(--board-size) - 1rem);
    margin-inline: auto calc(50vw - var(--page-width) / 2);
  }
}

@container (max-width: 21.7rem) {
  .shade { font-size: 0.62rem }
  .tile { width: 1.9rem }
}
