# Reviews

## 2027-01-09, at 2bfe818 (after Glazes)

**No bug was found.**

### What was tried

- The built page in Chromium, by mouse and by touch, on 88 patterns with random glazes. Each of 877 marks of all four kinds was judged again from the polygons and fills that were drawn, and every verdict agreed. So did the 187 verdicts that named two glazes. Among 53 near misses, each card that named the twin's glaze was right too, though see point 3 below.
- 4,000 near misses and 3,400 new patterns from other seeds. The search never gave up, each near miss lost all of its kind of mirror, glide or turn, and each thing to find was on the board's pins. Every new pattern was in its family, and could earn full points. The slowest of 150 near misses opened in 0.3 s.
- Every pair of inlays that a star can have, under every flip and turn. They match just when they look alike.
- Glazes: keys pressed while it's open, opening it in the middle of a drag, a tap on the board behind it, and double clicks. The verdict's slider fits on eight upright touch screens, down to 320 by 528.
- Full storage, a tab that's behind, "Start over" and then putting the old work back, tabs from two earlier versions, and 400 random steps.

### For the owner to decide

1. **A tab from before glides can replace her notebook.** README.md says that such a page can't read newer work, but not what follows. Leave a tab of 2c6a4da open. In today's page, mark a mirror, finish, and go on to pattern 2. The old tab says that her work couldn't be read. Make one mark there, and today's tab is back on pattern 1 with an empty notebook and sample book, and says nothing. Her work is whole under `zellige.unread`, but the page has no way to bring it back. A tab from just before Glazes does no harm.
2. **Two of the new shades can be worse for a color-blind apprentice.** README.md names this gap. With no red cones, rose and turquoise are 3 apart in CIELAB, and with no green cones, honey and terracotta are 9 apart. Turquoise and emerald stay about 32 apart for both. So replacing emerald with rose, to tell it from turquoise, could make a false mark look right to her. She can choose again, but nothing warns her. These figures come from Machado's model, and not from people.
3. **A near miss can change two colors.** An inlay is cobalt on ivory or saffron, and ivory on anything else, so it can change with its piece. Finish the near miss of seed 11 for an imagined upright mirror ("Eight-fold rosettes"). Its card says "It's saffron here, and turquoise in the twin", and that star's inlay also goes from cobalt to ivory. SPEC.md asks for "one changed color or detail". This was so in 4 of 200 near misses. It looks deliberate, and changes no verdict.
4. **"Start over" leaves work that can't be read.** Save `{not json` under `zellige`, and open the page. Dismiss the line, choose "Start over" and "Erase", and reload. The text is still there, and the line is back, until she makes a mark. Nothing is lost.
5. **On a phone that's held sideways, the verdict is out of sight.** At 667 by 375, the board is 584 high and the verdict is 400 pixels below the window. Glazes covers about half of the board that's in view, though README.md says that "the board stays in view". README.md promises the fit only for upright phones.
