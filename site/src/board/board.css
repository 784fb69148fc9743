.board {
  position: relative;
  aspect-ratio: 1;
  overflow: hidden;
  border-radius: 6px;
  box-shadow: 0 0 0 3px #2c2620, 0 12px 32px -8px rgb(40 25 5 / 0.5);
  cursor: crosshair;
  touch-action: none;
  user-select: none;
}

.board.finished { cursor: default; touch-action: auto }
.board:focus-visible { outline: 3px solid var(--ring); outline-offset: 5px }

.board > svg { position: absolute; inset: 0; width: 100%; height: 100%; will-change: transform }
.board > svg:not(.wall) { pointer-events: none }

/* Light falls across the glaze. */
.board::after {
  content: "";
  position: absolute;
  inset: 0;
  background: linear-gradient(135deg, rgb(255 255 255 / 0.1), transparent 45%, rgb(0 0 0 / 0.06));
  pointer-events: none;
}

.caption {
  position: absolute;
  bottom: 0.75rem;
  left: 50%;
  margin: 0;
  padding: 0.3rem 0.9rem;
  border-radius: 1rem;
  background: var(--ink);
  color: white;
  white-space: nowrap;
  translate: -50%;
  pointer-events: none;
}
