# Zellige: finding a pattern's symmetries

A drill for apprentice tile designers. The page makes a Moroccan star pattern, and you mark its mirror lines, its glides, its centers of rotation and its smallest repeating patch. A transparent copy flips, turns or slides to test each mark, and rings the pieces that don't match. The page learns which symmetries you miss and which you imagine, and builds near misses round them.

It's written in Stet, whose pages are experimental. It has no server, and has been tried only in Chromium.

    stet run --watch    # serves it at http://127.0.0.1:8080, and needs Node 22.15 or later
    stet test           # the page tests need Chromium
    stet test --scripts # also tests forced colors, with Python 3
    stet prove
    stet release        # writes the site to site/dist

## Using it

- **Mirror:** drag from a pin along the line. **Glide:** do the same, and stop where the slide ends. **Turn:** choose its size, and then a pin. **Repeat:** choose three corners of a patch. A finger or the keyboard works too, and `?` lists the keys. A double click counts as one.
- The slider moves the copy by hand. For a glide, it flips and then slides.
- A mirror is a solid line, and a glide is a dashed one with an arrow for its slide. Their chips show their slant.
- Once you've found the smallest repeat, the kind of mark that's in your hand spreads to all the others: mirrors, glides or turns. With Repeat, all do. After finishing, you can choose one kind or all, even if you missed the repeat.
- On an upright phone, the board stays put while you mark, and the panel below it scrolls. Each mark brings the panel back to its verdict and slider. The board shrinks to leave room for those if it must, though not in a window that's under 528 pixels high, where the whole page scrolls.
- In a sideways window of at least 667 by 360, the whole board, the tools, and each mark's headline and slider are in view together, and the board is at least 280 pixels across. On a phone, the board is on the left and stays put, and the panel beside it scrolls. Glazes lies over the panel.
- On a laptop or a sideways phone, making a mark or picking a chip brings its headline and slider into view, and finishing brings the result and the family's headline. You can scroll away again afterwards.
- **I've found them all** shows what you missed, and which of the 17 wallpaper families the pattern is in. After a near miss, it circles the piece that was changed, and lets you test the twin.
- The **Notebook** has your slips, and your best pattern from each family. It's kept in the browser. If saved work can't be read, you begin afresh, and a line says so until you dismiss it. The old text is set aside under `zellige.unread` at the next save.
- **Glazes** lists the seven that patterns are made in. Pick one, and then its replacement from a shelf of twelve shades. The board stays in view, and shows each choice at once. **The usual glazes** puts all seven back.
- With forced colors, whatever is picked has the system's highlight. The board and the swatches keep their glazes.

## The rules

1. A mark is right exactly when it carries every piece onto one of the same shape and color. The judge sees only the pieces, so a symmetry that arose by accident counts too.
2. Each mirror, each line that glides and isn't a mirror, each center and the smallest patch earns 10 points. The same symmetry in another repeat earns nothing extra, and a false mark earns nothing. No line pays more than 10, as a mirror and a glide together, and full points can be reached on every pattern.
3. A near miss differs from its twin by the color or the inlay of one piece in each repeat. That creates a kind of symmetry that you missed, or destroys one that you imagined, and changes no other kind of mark, though it may take glides with it. The pattern that loses a symmetry never gains a glide. A near miss for glides creates or destroys all of them, and changes no mirror, turn or repeat.
4. The first near miss after a new pattern is for your most urgent slip, and in a tie, for the one that has waited longest. The second in a row is for the slip that has waited longest, and in a tie, for the more urgent. Any tie that's left goes to imagined before missed, and then in the Notebook's order. If you have no slip, or have just had two near misses, the next pattern is a new one. So every slip that you haven't cleared gets a near miss in time.
5. A pattern that was saved before glides could be marked keeps its pieces, marks, points and total. It has no glides to find and no Glide tool. Every later pattern has the tool, and so does a first visit.
6. Each glaze is shown in the shade that you chose for it, on every pattern, and a card calls it by that shade's name. No two glazes are ever shown in one shade. Choosing never changes your marks, points or notebook, or which pattern comes next.

The brief leaves some things open, and this is how they're settled.

- A half or third turn where a finer one fits is right, and so is a patch that repeats but isn't the smallest, or a glide whose slide isn't its line's shortest in either direction. The first such mark earns 5 of the 10 points, and the best mark still counts as missed until it's made.
- A glide that fits along a true mirror is right, but earns nothing and doesn't find the mirror. A mirror on a glide's line is false, and its card points to the Glide tool.
- Only a slide leads to "another repeat". Two mirrors that a turn swaps are two finds.
- "Exactly that symmetry" means one of ten kinds: upright, level, diagonal and slanted mirrors, four sizes of turn, the repeat, and glides in any direction. There are two exceptions, which geometry forces. A near miss for sixth turns takes the half turns with it, since a half and a third turn would make a sixth again. And one for any kind may take glides with it. Its card says so if a glide that was there to find no longer fits, even where a longer slide on that line still does.
- Marks snap to pins and to the grid's directions, which include every symmetry that a pattern here can have.
- A mirror's or a glide's aim runs from its pin to where you point, as the dashed line shows. So a drag that begins off a pin is judged by that line, and not by its own slant. An aim snaps from up to a third of the way to the grid's next direction, which is 15° on the square grid and 10° on the honeycomb. Further off there's no dashed line, and finishing there lets go of the pin and says why. Nothing is saved, scored or learned.
- A glide's slide ends at the board's pin on its line that's nearest to where you finish, or the shorter way in a tie. If that's the first pin, there's no mark, and the pin is let go.
- With Mirror or Glide in hand, a drag begins a new line at the pin that's nearest to its start, even if another pin is held. A click or a tap finishes the line from the held pin. While a copy is left on the board, a press only lifts it, dragged or not.
- Once a second finger is on the board, that touch makes no mark until every finger has lifted, and any held pin or corners are let go. The board doesn't zoom. A finger that stays off the board doesn't count as a second.
- The result and the notebook count each false claim once in a pattern, though every try is tested, called false and listed. Two mirrors are one claim if they lie on one line, or a slide that fits takes one line onto the other. Two glides are if their lines are, and their slides are as long. Two turns are if they're of one size, and their centers are the same or such a slide apart. Two patches are if they have the same two sides, in either order and direction, wherever they're put.
- The sample book compares percentages, so a sample from before glides stays until you do as well on a pattern that counts them.
- A slip is cleared by getting it right: a miss by finding all of that kind, and a false sighting by scoring on its near miss without falling for it. One that was made in several patterns takes more than one. If you finish that near miss with no points and without falling for it, its card says that this showed nothing, and that the slip stays.
- A slip has waited longest when its last near miss is furthest back, and longest of all if it never had one. A near miss counts once you finish it, and still counts if you clear the slip and make it again. Waiting is saved with the notebook, and "Start over" erases it. In work that was saved before slips waited, none has had a near miss, though one that was left open counts when you finish it.
- If you choose a shade that another glaze is shown in, the two trade shades. Otherwise two pieces could look alike and not match, against rule 1, and a card could say "cobalt lands on cobalt".
- Your glazes are kept in the browser apart from your work, under `zellige.glazes`, so "Start over" and lost work both leave them. If they can't be read, or give two glazes one shade, you get the usual ones, and Glazes says so until you choose again.

## What's proved, and what's only tested

The proofs cover the rules, and not the page round them. Turning your gesture into a mark, handing the rules the pattern that's on the board, and showing and saving their answers are only tested.

The proofs also leave out coordinates that are large enough to overflow, and saved marks are checked for those as they're read. What makes a mark right is stated apart from the code that judges it, in rules/exact.stet.

**Proved**

Rule 1, in piece, pattern, grid and mark:

- A mark is accepted exactly when every piece of the endless wall lands on a matching piece. A turn or a slope that the grid doesn't have is always refused, and so is a patch with no area.
- Two pieces match when they have the same glaze, and their outlines and inlays lie edge on edge.
- Each turn is clockwise by the part of a circle that its name gives, and each mirror lies at its slope's number of degrees. Both keep distances, and leave their pin in place. A glide is that mirror's flip, and then a slide along its line.
- The score and the card get this same verdict, and a fault is found exactly when the mark is false. Which pieces are ringed, and the reason that the card gives, are only tested.

Rule 2, in survey, lattice, gliding, round and wages:

- The things to find are all right, and no two are the same line or the same center. Each is the best of its kind: the finest turn at its center, the shortest glide on its line, or the smallest patch.
- Each right mark on a pin counts toward exactly one of them. But a glide counts toward none if it's along a mirror, or the pattern is from before glides.
- In whatever order you mark, each thing to find pays 10 in all once it's found. It pays 5 while you have only a coarser turn, a longer glide or a larger patch. Nothing else pays, and no mark takes points away.
- You have full points exactly when nothing is missed, and never more. Marking each thing to find gets you there. That the board has the pins for those is only tested.
- No line pays more than 10, in all its repeats, as a mirror and a glide together.
- A right glide "needs no slide" exactly when its line is a mirror, and then it earns nothing.
- Any other right mark is "nothing new" exactly when an earlier one has said all of it, and then it earns nothing. That covers another repeat, a mirror pinned elsewhere on its line, a glide on the same line that's no shorter, a coarser turn that a finer one includes, and any patch that's no smaller. A new mark can earn nothing too, as a third turn does after a half turn where a sixth fits.

Rule 3, in near_miss and puzzle:

- A near miss is for the slip that was chosen. If you miss that kind of symmetry, the board has one that the twin lacks. If you imagine it, the twin has one that the board lacks. The rest of rule 3 is under "Checked on every call".

Rule 4, in round, notebook and progress:

- Finishing a pattern teaches the notebook once, from the saved marks, and leaves those as they were. It counts what you found, missed and imagined of each kind. A slip grows more urgent only when you make it, and less only when you pass a test of it.
- Each false claim is counted once, in whatever order and however often it's tried. No false claim is left out, and nothing else is counted as imagined.
- A near miss counts as passed exactly when it eases the slip that it was made for, and one that showed nothing leaves the slip as it was. That its card puts this in the right words is only tested.
- Finishing a near miss makes its slip the one that has waited least, and leaves the others in their order. A new pattern changes no slip's place.
- However you do, a slip that stays uncleared is chosen for one of any 60 patterns in a row. That's three patterns for each of the 20 slips that there are.
- The choice of what comes next follows rule 4, ties included. Choosing it and clearing your marks can't fail, whatever was saved, but making the pattern is only tested. Saved counts stop at 4,294,967,295.
- A finished pattern takes no more marks. A tab that still shows an earlier pattern can't mark or finish the one that has replaced it. That leaves out a tab that's still running the page from before glides.

Rule 5, in progress:

- Glides count on a first visit, and on each pattern that you move on to. That the page then shows the tool, and that older work opens as it was, are only tested.

Rule 6, in shades and drawing:

- Whatever you choose, no two glazes have the same color or the same name, and no inlay has its piece's color. Saved glazes are checked for that as they're read. Whether two colors are easy to tell apart isn't proved.
- A choice gives the glaze that you picked the shade that you chose. No other glaze changes, apart from one that had that shade, which gets the shade that was given up.
- On a first visit, and after "The usual glazes", each glaze has the shade of its own name.

**Checked on every call**

A pair of patterns is used as a near miss only after a check. These are proved of any pair that passes:

- One piece changes its glaze or its inlay's shape, and only its repeats change with it. An inlay's color follows its piece's, so a change of glaze can change that too.
- No other kind of mark on any pin changes its verdict, apart from glides, and the half turns that go with sixths.
- In a near miss for glides, one of the two has no glide at all, and they have the same mirrors, turns and repeats.
- The pattern that loses the symmetry gains no mirror, glide, turn or repeat, and no lost mirror leaves a glide to find. A near miss that was saved before glides could be marked may have gained a glide, and one from the page's first edition may have gained any of those.

That the search finds a pair at all is only tested. If it ever gave up, you'd get an ordinary pattern, which the notebook would still count as the near miss.

**Only tested**

- The verdicts agree with ruler-and-compass geometry on the shapes that are drawn, for every recipe and every kind of near miss. That includes the turns and slopes that the judge refuses outright.
- Matching edge for edge means being the same polygon, since no piece or inlay passes a corner twice.
- A near miss loses all of its kind of mirror or turn, and not just one of them.
- A near miss's card speaks of glides just when it takes some.
- No pattern has a symmetry between the pins. One that did would be judged right, and earn nothing.
- The list of things to find agrees with the standard tables for all 17 families, and each can be marked with the pins that are on the board. Naming the family is only tested too.
- An aim makes a mirror exactly when it's within the limit, all round the circle on both grids. A glide has the same limit, and its slide ends at the nearest pin on its line.
- The pieces meet edge to edge, and leave no gaps.
- A saved pattern comes back as it was, for twelve patterns of every family and every kind of near miss.
- Waiting survives a reload, "Start over" erases it, and earlier work opens with none.
- How many good patterns it takes to clear a slip, and which pattern the sample book keeps.
- Pieces, inlays, the copy, the twin, the sample book and the cards all follow your glazes, and choosing leaves your saved work as it was, letter for letter.
- No two shades on the shelf are closer than turquoise and emerald, by their distance in CIELAB. That says nothing about color blindness. Marks and rings are bright lines with dark edges, and that they're easy to see on all twelve was judged from pictures.
- A touch with two fingers on the board saves nothing, with each kind of tool and up to three fingers that come and go at random.
- With forced colors, each kind of picked button has text with a contrast of at least 4.5 to 1, and stands out from the others. test/forced_colors.py measures that in Chromium's light and dark themes.
- All that the page shows and does: the gestures, the copy, the scores, which marks spread, what's scrolled into view, the notebook, saving, lost work, a second tab and the fit on five upright screens and in sideways windows from 667 by 360 to 2560 by 1300.

## Limits

- Rose and turquoise, or honey and terracotta, can look alike to someone who is color-blind.
- An inlay's color follows its piece's, so a near miss that changes a glaze can change the inlay's color too.
- "Start over" leaves saved text that can't be read, so its notice is back after a reload, until you make a mark.
- On a small phone, the notice that work couldn't be saved covers the verdict until you dismiss it.
- A tab that still runs the page from before glides can't read newer work, and a mark there can replace it. It doesn't always, since its save was refused after an ordinary update.

## The code

| In site/src | |
|-|-|
| rules/ | Whole-number geometry, the judge, scoring, near misses, the notebook and the shades. blocks, combining and sameness hold only lemmas |
| making/ | Cutting star designs into pieces, glazing them, and searching for near misses |
| state/ | What's saved, the tool in hand, and the mark under test |
| board/, panel/, dialogs/ | The views, and the plain functions that they draw from |

Only a pattern's plan is saved: its lesson, its seed and an edition. A change in making/ could change the pattern that someone is halfway through, and the swatches in their sample book. making/saved_plans.tests has fingerprints to catch that, and such a change needs a new edition. New plans are always of the newest. Glides count from the third edition on, and a page from before it can't read work that has a glide or the notebook's tenth kind. A page from before slips waited reads newer work, but forgets their waiting when it saves.

The page uses Stet's look, icons, dialogs, tabs, shortcuts and data table. It leaves out extra/zoomable, because that pans on a drag, which here draws a mark. It leaves out toasts, because a verdict has to stay beside its slider, and on a small phone, a toast about lost work would cover the board or that slider. Glazes leaves out extra/themed, which colors an interface from one brand color, and widgets/list_keys, since its swatches are plain buttons that Tab reaches.
