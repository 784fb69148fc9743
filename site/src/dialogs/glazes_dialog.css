/* This lies over the foot of the panel and dims nothing, so that she sees each choice on the board. */
dialog.leaf.glazes {
  --overhang: 1rem;
  container-type: inline-size;
  width: min(var(--panel-width) + 2 * var(--overhang), 100vw);
  max-height: 100dvh;
  margin: auto max(0px, var(--page-margin) - var(--overhang)) 0 auto;
  padding: 0.8rem;
  border-radius: var(--radius) var(--radius) 0 0;
}

dialog.glazes::backdrop { background: none; backdrop-filter: none }

.glazes :global(header) { gap: 0.4rem }
.glazes :global(h2) { flex: 1 }

fieldset { display: grid; gap: 0.1rem 0; margin: 0; padding: 0; border: 0 }
legend { margin: 0 0 0.2rem; padding: 0; font-size: 0.85rem }
.seven { grid-template-columns: repeat(7, 1fr) }
.shelf { grid-template-columns: repeat(6, 1fr) }

.shade { position: relative; display: grid; gap: 0.1rem; margin: 0; padding: 0.25rem 0.15rem 0.15rem; border-radius: 6px; font-size: 0.72rem; line-height: 1.2; text-align: center }
.shade[aria-pressed="true"] { background: var(--plaster); box-shadow: inset 0 0 0 2px var(--foreground) }
.tile { justify-self: center; width: 2.4rem; height: 2.4rem; border-radius: 4px; box-shadow: 0 0 0 1px var(--muted-foreground) }

.taken { position: absolute; top: 0.1rem; right: 0.15rem; display: flex; padding: 2px; border-radius: 50%; background: var(--paper); box-shadow: 0 0 0 1px var(--rule) }
.taken :global(svg), #trade :global(svg) { width: 0.75rem; height: 0.75rem }
#trade { display: flex; align-items: center; gap: 0.4rem; font-size: 0.78rem }

/* Each of the seven needs 3.1rem of the row for its tile and its name. */
@container (max-width: 21.7rem) {
  .shade { font-size: 0.62rem }
  .tile { width: 1.9rem }
}
