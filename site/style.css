@import "stet/look";

@palette { color: #24489c; gray: warm }

:root {
  --font-heading: "Iowan Old Style", "Palatino Linotype", Palatino, Georgia, serif;
  --radius: 10px;
  --plaster: light-dark(#f4ecdd, #1b1917);
  --paper: light-dark(#fffaf0, #282421);
  --rule: light-dark(#dfd2b9, #453e36);
  --ink: #17151c;
  --right: light-dark(#14663f, #6fd3a0);
  --wrong: light-dark(#b3125f, #ff8fc2);
  --gold: light-dark(#85590a, #f0c568);
  --alarm: #ff2f92;
  --chalk: #ffe45e;
  --mint: #6dffb8;
  --lilac: #c79bff;
}

html { background: var(--plaster) }

/* The board takes what the masthead and the panel leave, less a margin of 1.75rem below it and
   1.5rem on each side of the page. */
.workshop {
  --masthead-height: 4.5rem;
  --gutter: 2rem;
  --panel-width: 23rem;
  --beside-board: calc(var(--gutter) + var(--panel-width));
  --board-size: clamp(24rem, min(100dvh - var(--masthead-height) - 1.75rem, 100vw - var(--beside-board) - 2 * 1.5rem), 64rem);
  --page-width: calc(var(--board-size) + var(--beside-board));
  --page-margin: calc(50vw - var(--page-width) / 2);
  width: var(--page-width);
  margin-inline: auto;
}

.workshop > main {
  display: grid;
  grid-template-columns: var(--board-size) minmax(0, 1fr);
  gap: var(--gutter);
  max-width: none;
  padding: 0;
}

.masthead { display: flex; align-items: center; gap: 0.6rem; height: var(--masthead-height) }
.masthead img { width: 2.1rem }
.masthead h1 { flex: 1; margin: 0; font-size: 1.7rem }

.masthead small {
  margin-left: 0.4rem;
  color: var(--muted-foreground);
  font-size: 1.05rem;
  font-style: italic;
  font-weight: 400;
}

/* A slip of paper in the panel. */
.note {
  --tone: var(--foreground);
  flex: none;
  min-height: 8.6rem;
  padding: 0.75rem 1rem;
  border: 1px solid var(--rule);
  border-radius: var(--radius);
  background: var(--paper);
}

.note h3 { margin: 0; color: var(--tone); font: 700 1.15rem/1.3 var(--font-heading) }
.note p { margin: 0.3rem 0 0; line-height: 1.45 }

/* The browser leaves a picked button's colors to the page. Half of the system's pair can't be read
   against one of ours, so this outranks every button's own rules. */
@media (forced-colors: active) {
  button[aria-pressed="true"] {
    --tone: HighlightText;
    border-color: Highlight !important;
    background: Highlight !important;
    box-shadow: none !important;
    color: HighlightText !important;
  }
}

/* A leaf of the notebook, or of the help. */
dialog.leaf {
  --background: var(--paper);
  --card: var(--paper);
  --row-background: var(--paper);
  width: min(44rem, 100vw - 1rem);
  max-width: none;
  background: var(--paper);
}

dialog.leaf[open] { display: flex; flex-direction: column; gap: 0.8rem }
dialog.leaf > * { flex: none; margin-block: 0 }
dialog.leaf h2 { margin: 0; font: 700 1.5rem/1.2 var(--font-heading) }
dialog.leaf > :is(header, footer) { display: flex; align-items: center; justify-content: space-between }

/* A small window is one that's too narrow or too low for the layout above. CSS can't name a media
   query, so every view's rules for one are here. The views' own sheets come later and would win a
   tie, which is why a selector here names a box around its element too. */
@media (max-width: 54rem), (max-height: 34rem) {
  .workshop { --masthead-height: 3rem; --gutter: 0.6rem; width: auto; max-width: 38rem; padding: 0 0.75rem 2rem }
  .workshop > main { grid-template-columns: minmax(0, 1fr) }

  .masthead { gap: 0.3rem }
  .masthead h1 { font-size: 1.35rem }
  .masthead small { display: none }
  .masthead button span { position: absolute; width: 1px; overflow: hidden; clip-path: inset(50%) }

  .board .symbol:not(.echo) { --width: 7px }
  .board .slide, .board .pins:not(.held) { --width: 10px }

  .workshop .panel { gap: 0.3rem; height: auto }
  .panel .eyebrow { margin: 0; line-height: 1.2 }
  .panel h2, .panel .points b { font-size: 1.15rem }
  .panel footer { margin-top: 0.45rem }

  .panel .tools { display: flex; gap: 0.25rem }
  .panel .tools button { flex: auto; flex-direction: column; gap: 0; min-width: 2.75rem; padding: 0.25rem 0; font-size: 0.75rem; line-height: 1.1; white-space: normal }
  .panel .with-glide button { flex: 1; justify-content: start; min-width: min-content; padding-inline: 0.1rem }
  .panel .instruction { min-height: 2.6em; font-size: 0.82rem; line-height: 1.3 }

  .panel .notes { min-height: auto; margin: 0; padding: 0; overflow-y: visible }
  .note { min-height: 0; padding: 0.4rem 0.75rem }
  .note h3 { font-size: 1.05rem }
  .note p { font-size: 0.82rem; line-height: 1.35 }

  .workshop dialog.leaf.glazes { margin-inline: auto; padding: 0.2rem 0.6rem 0.4rem; gap: 0.25rem }
  .glazes legend { margin: 0 }
  .glazes .tile { height: 1.4rem }

  /* On an upright phone the board leaves room for a verdict. While she's marking, it also stays put,
     and only the panel below it scrolls. In a lower window, the whole page scrolls. */
  @media (orientation: portrait) and (min-height: 33rem) {
    /* That's the panel's heading, the tools, their instruction, and a verdict's headline and slider. */
    .workshop { --panel-in-view: 13.9rem }
    .workshop .board { justify-self: center; width: min(100%, 100svh - var(--masthead-height) - var(--gutter) - var(--panel-in-view)) }
    .workshop.marking { display: grid; grid-template: auto minmax(0, 1fr) / minmax(0, 1fr); height: 100svh; padding-bottom: 0 }
    .workshop.marking > main { grid-template-rows: auto minmax(0, 1fr) }
    .workshop.marking .panel { margin-inline: -0.75rem; padding: 0 0.75rem 1rem; overflow-y: auto }
  }

  /* In a sideways window the board takes the whole height and stays put. The masthead goes beside
     it, in a column above the panel, and only the panel scrolls. */
  @media (orientation: landscape) and (min-width: 33rem) {
    .workshop {
      --board-margin: 0.5rem;
      --least-column: 21rem; /* The panel needs this for its seven tools in one row. */
      --most-column: 28.5rem;
      --board-size: min(100svh - 2 * var(--board-margin), 100vw - var(--board-margin) - var(--least-column));
      --page-width: min(100vw, var(--board-margin) + var(--board-size) + var(--most-column));
      display: grid;
      grid-template: 2.75rem minmax(0, 1fr) / var(--board-size) minmax(0, 1fr);
      width: var(--page-width);
      max-width: none;
      height: 100svh;
      padding: 0 0 0 var(--board-margin);
    }

    .workshop > main { display: contents }
    .workshop .board { grid-area: 1 / 1 / span 2; align-self: center }
    .masthead { height: auto; padding-inline: 0.75rem 0.5rem }
    .workshop .panel { padding: 0 0.5rem 0.5rem 0.75rem; overflow-y: auto }

    /* Glazes keeps to that column, clear of the board and its margins. */
    .workshop dialog.leaf.glazes {
      width: calc(var(--page-width) - var(--board-size) - 2 * var(--board-margin));
      margin-inline: auto var(--page-margin);
    }
  }
}

/* The slider comes before a verdict's reason, so that a long one can't push it out of view. That's
   so in every small window, and also up to 39rem high, where a laptop's notes are still too low to
   show the longest reason with the slider below it. */
@media (max-width: 54rem), (max-height: 39rem) {
  .panel .note.verdict { gap: 0 }
  .note.verdict > div { display: contents }
  .note.verdict p { order: 1; margin: 0 }
}

@media (max-width: 30rem) {
  dialog.leaf { padding: 0.9rem }
  dialog.leaf :is(th, td) { padding-inline: 0.2rem; font-size: 0.75rem; white-space: normal }
  dialog.leaf td .badge { margin: 0; font-size: inherit }
  dialog.leaf :is(th, td):last-child { padding-left: 0.6rem }
}
