# Zellige: finding a pattern's symmetries

A drill for apprentice tile designers. The page makes a Moroccan star pattern, and you mark its mirror lines, its centers of rotation and its smallest repeating patch. A transparent copy flips, turns or slides to test each mark, and rings the pieces that don't match. The page learns which symmetries you miss and which you imagine, and builds near misses round them.

It's written in Stet, whose pages are experimental. It has no server, and has been tried only in Chromium.

    stet run --watch    # serves it at http://127.0.0.1:8080, and needs Node 22.15 or later
    stet test           # the page tests need Chromium
    stet prove
    stet release        # writes the site to site/dist

## Using it

- **Mirror:** drag from a pin along the line. **Turn:** choose its size, and then a pin. **Repeat:** choose three corners of a patch. A finger or the keyboard works too, and `?` lists the keys.
- The slider moves the copy by hand. Once you've found the smallest repeat, your marks spread to all the others.
- **I've found them all** shows what you missed, and which of the 17 wallpaper families the pattern is in. After a near miss, it circles the piece that was changed, and lets you test the twin.
- The **Notebook** has your slips, and your best pattern from each family. It's kept in the browser.

## The rules

1. A mark is right exactly when it carries every piece onto one of the same shape and color. The judge sees only the pieces, so a symmetry that arose by accident counts too.
2. Each mirror, each center and the smallest patch earns 10 points. The same symmetry in another repeat earns nothing extra, and a false mark earns nothing.
3. A near miss differs from its twin by the color or the inlay of one piece in each repeat. That creates a kind of symmetry that you missed, or destroys one that you imagined, and changes no other kind of mark.
4. The next pattern is a near miss for your most urgent slip. If you have none, or have just had two near misses, it's a new pattern.

The brief leaves some things open, and these are the choices made here.

- A half or third turn where a finer one fits is right, and so is a patch that repeats but isn't the smallest. Each earns 5 of the 10 points, and the best mark still counts as missed until it's made.
- Only a slide leads to "another repeat". Two mirrors that a turn swaps are two finds.
- "Exactly that symmetry" means one of nine kinds: upright, level, diagonal and slanted mirrors, four sizes of turn, and the repeat. There's one exception, which geometry forces. A near miss for sixth turns takes the half turns with it, since a half and a third turn would make a sixth again.
- Marks snap to pins and to the grid's directions, which include every symmetry that a pattern here can have. Glides aren't marked, though the page says when a false mirror is one.
- A slip is cleared by getting it right: a miss by finding all of that kind, and a false sighting by scoring on its near miss without falling for it. One that was made in several patterns takes more than one.

## What's proved, and what's only tested

The proofs are about calls that return, so they leave out coordinates that are large enough to overflow.

**Proved**

- The judge looks at one block of tiles, and accepts a motion exactly when every piece of the endless wall lands on its like. Comparing two pieces, and turning a mark into its motion, are only tested.
- Each of the grid's flips and turns keeps distances, and a flip leaves its own line in place.
- A mark is called wrong exactly when the judge refuses it, and then it earns nothing. No mark takes points away.
- A right mark that's made again, moved by any slide that fits the pattern, earns nothing. That a mirror is the same one when it's pinned elsewhere along its line is only tested, and so is what a new find earns.
- A near miss's symmetry is on the board if it's one that you miss, and on the twin instead if it's one that you imagine.
- The choice of the next lesson follows rule 4, given the notebook. How the notebook learns from a pattern is only tested.
- A finished pattern takes no more marks, and isn't counted twice.

**Checked on every call**

- A pair of patterns is used as a near miss only after a check that it differs by one piece and one kind of symmetry. The check itself is only tested, and so is that the search finds a pair of the kind that was asked for. If the search ever gave up, you'd get an ordinary pattern.

**Only tested**

- The verdicts agree with ruler-and-compass geometry on the shapes that are drawn, for every recipe and every kind of near miss. That includes turns that the grid can't have, which the judge refuses outright.
- The list of things to find agrees with the standard tables for all 17 families, and each can be marked with the pins.
- The pieces meet edge to edge, and leave no gaps.
- All that the page shows and does: the gestures, the copy, the scores, the notebook, saving and a second tab.

## The code

| In site/src | |
|-|-|
| rules/ | Whole-number geometry, the judge, scoring, near misses and the notebook |
| making/ | Cutting star designs into pieces, glazing them, and searching for near misses |
| state/ | What's saved, the tool in hand, and the mark under test |
| board/, panel/, dialogs/ | The views, and the plain functions that they draw from |

Only a pattern's seed is saved. So a change in making/ changes the pattern that someone is halfway through, and the swatches in their sample book. The page tests rely on a few seeds too.

The page uses Stet's look, icons, dialogs, tabs, shortcuts and data table. It leaves out extra/zoomable, because that pans on a drag, which here draws a mark. It leaves out toasts, because a verdict has to stay beside its slider.
