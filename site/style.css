@import "stet/look";

@palette { color: #24489c; gray: warm }

:root {
  --font-heading: "Iowan Old Style", "Palatino Linotype", Palatino, Georgia, serif;
  --radius: 10px;
  --plaster: light-dark(#f4ecdd, #1b1917);
  --paper: light-dark(#fffaf0, #282421);
  --rule: light-dark(#dfd2b9, #453e36);
  --ink: #17151c;
  --right: light-dark(#14663f, #6fd3a0);
  --wrong: light-dark(#b3125f, #ff8fc2);
  --gold: light-dark(#85590a, #f0c568);
  --alarm: #ff2f92;
  --chalk: #ffe45e;
  --mint: #6dffb8;
  --lilac: #c79bff;
}

html { background: var(--plaster) }

.workshop {
  --board-size: clamp(24rem, min(100dvh - 6.25rem, 100vw - 28rem), 64rem);
  width: calc(var(--board-size) + 25rem);
  margin-inline: auto;
}

.workshop > main {
  display: grid;
  grid-template-columns: var(--board-size) minmax(0, 1fr);
  gap: 2rem;
  max-width: none;
  padding: 0;
}

.masthead { display: flex; align-items: center; gap: 0.6rem; height: 4.5rem }
.masthead img { width: 2.1rem }
.masthead h1 { flex: 1; margin: 0; font-size: 1.7rem }

.masthead small {
  margin-left: 0.4rem;
  color: var(--muted-foreground);
  font-size: 1.05rem;
  font-style: italic;
  font-weight: 400;
}

/* A slip of paper in the panel. */
.note {
  --tone: var(--foreground);
  flex: none;
  min-height: 8.6rem;
  padding: 0.75rem 1rem;
  border: 1px solid var(--rule);
  border-radius: var(--radius);
  background: var(--paper);
}

.note h3 { margin: 0; color: var(--tone); font: 700 1.15rem/1.3 var(--font-heading) }
.note p { margin: 0.3rem 0 0; line-height: 1.45 }

/* The browser leaves a picked button's colors to the page. Half of the system's pair can't be read
   against one of ours, so this outranks every button's own rules. */
@media (forced-colors: active) {
  button[aria-pressed="true"] {
    --tone: HighlightText;
    border-color: Highlight !important;
    background: Highlight !important;
    box-shadow: none !important;
    color: HighlightText !important;
  }
}

/* A leaf of the notebook, or of the help. */
dialog.leaf {
  --background: var(--paper);
  --card: var(--paper);
  --row-background: var(--paper);
  width: min(44rem, 100vw - 1rem);
  max-width: none;
  background: var(--paper);
}

dialog.leaf[open] { display: flex; flex-direction: column; gap: 0.8rem }
dialog.leaf > * { flex: none; margin-block: 0 }
dialog.leaf h2 { margin: 0; font: 700 1.5rem/1.2 var(--font-heading) }
dialog.leaf > :is(header, footer) { display: flex; align-items: center; justify-content: space-between }

@media (max-width: 54rem), (max-height: 34rem) {
  .workshop { width: auto; max-width: 38rem; padding: 0 0.75rem 2rem }
  .workshop > main { grid-template-columns: minmax(0, 1fr); gap: 0.6rem }
  .masthead { gap: 0.3rem; height: 3rem }
  .masthead h1 { font-size: 1.35rem }
  .masthead small { display: none }
  .masthead button span { position: absolute; width: 1px; overflow: hidden; clip-path: inset(50%) }
  .note { min-height: 0; padding: 0.4rem 0.75rem }
  .note h3 { font-size: 1.05rem }
  .note p { font-size: 0.82rem; line-height: 1.35 }
}

/* On an upright phone the board leaves room for a verdict. While she's marking, it also stays put,
   and only the panel below it scrolls. */
@media (orientation: portrait) and (max-width: 54rem) and (min-height: 33rem) {
  .workshop .board { justify-self: center; width: min(100%, 100svh - 17.5rem) }
  .workshop.marking { display: grid; grid-template: auto minmax(0, 1fr) / minmax(0, 1fr); height: 100svh; padding-bottom: 0 }
  .workshop.marking > main { grid-template-rows: auto minmax(0, 1fr) }
  .workshop.marking .panel { margin-inline: -0.75rem; padding: 0 0.75rem 1rem; overflow-y: auto }
}

/* In a small sideways window the board takes the whole height and stays put. The masthead goes
   beside it, above the panel, and only the panel scrolls. */
@media (orientation: landscape) and (min-width: 33rem) and ((max-width: 54rem) or (max-height: 34rem)) {
  .workshop {
    --board-size: min(100svh - 1rem, 100vw - 21.5rem);
    --page-width: min(100vw, var(--board-size) + 29rem);
    display: grid;
    grid-template: 2.75rem minmax(0, 1fr) / var(--board-size) minmax(0, 1fr);
    width: var(--page-width);
    max-width: none;
    height: 100svh;
    padding: 0 0 0 0.5rem;
  }

  .workshop > main { display: contents }
  .workshop .board { grid-area: 1 / 1 / span 2; align-self: center }
  .masthead { height: auto; padding-inline: 0.75rem 0.5rem }
  .workshop .panel { padding: 0 0.5rem 0.5rem 0.75rem; overflow-y: auto }
}

@media (max-width: 30rem) {
  dialog.leaf { padding: 0.9rem }
  dialog.leaf :is(th, td) { padding-inline: 0.2rem; font-size: 0.75rem; white-space: normal }
  dialog.leaf td .badge { margin: 0; font-size: inherit }
  dialog.leaf :is(th, td):last-child { padding-left: 0.6rem }
}
