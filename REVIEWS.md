# Reviews

## 2027-01-09, at 2bfe818 (after Glazes)

**No bug was found.**

### What was tried

- The built page in Chromium, by mouse and by touch, on 88 patterns with random glazes. Each of 877 marks of all four kinds was judged again from the polygons and fills that were drawn, and every verdict agreed. So did the 187 verdicts that named two glazes. Among 53 near misses, each card that named the twin's glaze was right too, though see point 3 below.
- 4,000 near misses and 3,400 new patterns from other seeds. The search never gave up, each near miss lost all of its kind of mirror, glide or turn, and each thing to find was on the board's pins. Every new pattern was in its family, and could earn full points. The slowest of 150 near misses opened in 0.3 s.
- Every pair of inlays that a star can have, under every flip and turn. They match just when they look alike.
- Glazes: keys pressed while it's open, opening it in the middle of a drag, a tap on the board behind it, and double clicks. The verdict's slider fits on eight upright touch screens, down to 320 by 528.
- Full storage, a tab that's behind, "Start over" and then putting the old work back, tabs from two earlier versions, and 400 random steps.

### For the owner to decide

1. **A tab from before glides can replace her notebook.** README.md says that such a page can't read newer work, but not what follows. Leave a tab of 2c6a4da open. In today's page, mark a mirror, finish, and go on to pattern 2. The old tab says that her work couldn't be read. Make one mark there, and today's tab is back on pattern 1 with an empty notebook and sample book, and says nothing. Her work is whole under `zellige.unread`, but the page has no way to bring it back. A tab from just before Glazes does no harm.
2. **Two of the new shades can be worse for a color-blind apprentice.** README.md names this gap. With no red cones, rose and turquoise are 3 apart in CIELAB, and with no green cones, honey and terracotta are 9 apart. Turquoise and emerald stay about 32 apart for both. So replacing emerald with rose, to tell it from turquoise, could make a false mark look right to her. She can choose again, but nothing warns her. These figures come from Machado's model, and not from people.
3. **A near miss can change two colors.** An inlay is cobalt on ivory or saffron, and ivory on anything else, so it can change with its piece. Finish the near miss of seed 11 for an imagined upright mirror ("Eight-fold rosettes"). Its card says "It's saffron here, and turquoise in the twin", and that star's inlay also goes from cobalt to ivory. SPEC.md asks for "one changed color or detail". This was so in 4 of 200 near misses. It looks deliberate, and changes no verdict.
4. **"Start over" leaves work that can't be read.** Save `{not json` under `zellige`, and open the page. Dismiss the line, choose "Start over" and "Erase", and reload. The text is still there, and the line is back, until she makes a mark. Nothing is lost.
5. **On a phone that's held sideways, the verdict is out of sight.** At 667 by 375, the board is 584 high and the verdict is 400 pixels below the window. Glazes covers about half of the board that's in view, though README.md says that "the board stays in view". README.md promises the fit only for upright phones.

## 2027-01-09, at e96edd1 (a second look)

**No bug was found.** The five points above still stand, since no code has changed.

### What was tried

- Four long sittings at the built page in Chromium, by mouse, by touch and by keyboard alone, with reloads: 2,409 marks on 381 patterns of all 17 families, 248 of them near misses. A separate player worked out each pattern's symmetries from the drawn polygons, and marked them in any repeat, out to the board's edge. It left some out, and added false ones.
- The page agreed with that player on where the copy lands, which pieces are ringed, when a false mirror is called a glide, "What's left?", the result, the family, the missed marks that are drawn, the circled pieces, the twin's verdict, and the final notebook and sample book. On 184 of the patterns, each mark that spread was checked too.
- A pen, a long press, a right click or Escape in the middle of a drag, Caps Lock, and double clicks and taps on "I've found them all". Finishing, moving on and reloading while the copy moves.
- Going Back to the page after another tab had moved on, a browser that refuses all storage, and 400 marks on one pattern. The next mark then took 0.7 s, at a quarter of the processor's speed.
- Laptop and tablet windows, dark mode and high contrast. Nothing overflows sideways at widths from 320 to 1,467.

### For the owner to decide

Places are (x, y) in cells from the board's middle pin.

1. **Pinching the board to zoom saves a mark.** On a phone, on pattern 1, put fingers at (0.5, -0.5) and (0.5, 0.5), and spread them up and down. Nothing zooms, and the first finger counts as a drag: "Not an upright mirror". That can't be taken back. Finishing says "imagined 1", and the next pattern is a near miss for it. With Quarter turn in hand, the same pinch saves a false turn. A second finger is ignored on purpose, but it could call the mark off. At 667 by 375, where she has to scroll to see the verdict, a swipe up the board marks a mirror too.
2. **On a laptop, the verdict can stay scrolled out of sight.** At 1366 by 657, make 11 marks on pattern 1, and scroll down to see them all. Then mark an upright mirror through (0.5, 0). "Not an upright mirror" is hidden above the list, which stays where it was. So is the family's card after finishing. On the new p6m pattern of seed 2, finish with one mirror, scroll down, and pick a missed glide: its headline is hidden even at 1536 by 730. README.md promises that a mark brings the verdict back only on an upright phone.
3. **One lasting slip can keep another from ever being drilled.** For 30 patterns, mark every mirror and turn, and no repeat or glide. All 20 near misses are for the repeat, and none is for glides, though she has missed 20 of those. Both slips are soon as urgent as a slip can be, and a tie always goes the same way. Rule 4 allows it, but the Notebook says "Whatever you miss or imagine comes back as a near miss".
4. **In high contrast, what's picked can't be read.** With forced colors, the name of the picked glaze in Glazes is white on cream, or black on near black in a dark theme. So is the name on the chip of the mark under test.
5. **If the browser can't save, the notice covers the verdict on a small phone.** Block site data, and make a mark at 390 by 664. "Your changes couldn't be saved on this device" lies over the headline and the slider, and over "I've found them all" once she scrolls to it. The drill goes on when she dismisses it.
