# Zellige: finding a pattern's symmetries

This page trains apprentice tile designers to see how a pattern repeats before they cut it. It makes a Moroccan star pattern, and you mark the symmetries that you see. A transparent copy flips, turns or slides to test each mark. The page learns which symmetries you miss and which you imagine, and makes patterns that drill those slips.

## Start it

You need Stet, and Node 22.15 or later. Run this in the project's folder, and open http://127.0.0.1:8080.

    stet run --watch

The page keeps your work in the browser, and has no server of its own.

## Play a pattern

Everyone begins with "Eight-fold rosettes". The white dots on the board are its pins.

1. With **Mirror** in hand, drag straight up from the middle pin. The copy flips and fits, and the card says "Upright mirror +10".
2. Choose **Quarter turn**, and click the middle pin. The card says "Quarter turn +10".
3. Choose **Half turn**, and click the next pin to the right. The card says "Not a half turn", and the pieces that don't match are ringed. The slider moves the copy by hand.
4. Choose **I've found them all**. The page says "You found 2 of 13, and imagined 1", and shows what you missed. It also names the pattern's wallpaper family, which is p4m, one of 17.
5. Choose **Next pattern**. It's a *near miss*, in which one changed piece destroys a half turn. Once you finish it, that piece is circled, and you can test its *twin*, the pattern without the change.

There are two more tools. A **Glide** flips the copy and then slides it, so drag from a pin along the line, and stop where the slide ends. For a **Repeat**, choose three corners of the smallest patch that repeats. A finger or the keyboard works too, and `?` lists the keys.

## The rules

### 1. Right and false marks

A mark is right exactly when it carries every piece onto one of the same shape and color. Only the pieces decide that, so a symmetry that arose by accident counts too. A mirror on a glide's line is false, and its card points to the Glide tool.

Every false try is tested and listed, but the result and the notebook count each false claim once in a pattern. Two mirrors are one claim if they lie on one line, in the same repeat or another. Two glides are if their lines are, and their slides are as long. Two turns are if they have one size and one center, in any repeat. Two patches are if they have the same two sides, in any order, direction or place.

### 2. Points

- The things to find are each mirror, the shortest glide on each line that isn't a mirror, the finest turn at each center, and the smallest patch. Each pays 10 points in all, and you can reach full points on every pattern.
- A coarser turn, a longer glide or a larger patch is right too. The first such mark earns 5 of the 10, and the best one counts as missed until you make it.
- A mark is "nothing new", and earns nothing, if an earlier one has said all of it, here or in another repeat. Only a slide that fits leads to another repeat, so two mirrors that a turn swaps are two finds.
- A glide that fits along a true mirror is right, but "needs no slide". It earns nothing and doesn't find the mirror. So no line pays more than 10.
- A false mark earns nothing, and no mark takes points away. A finished pattern takes no more marks.

### 3. Near misses

A *slip* is missing or imagining one of ten kinds of symmetry: upright, level, diagonal and slanted mirrors, the four sizes of turn, the repeat, and glides in any direction.

A near miss differs from its twin by the color or the inlay of one piece in each repeat. That creates the kind that you missed, or destroys the kind that you imagined, and the pattern that loses it gains nothing. A near miss for glides creates or destroys all of them. No other kind changes, with two exceptions that geometry forces. Half turns go with sixth turns, and glides may go with any kind. The card says so if a glide that was there to find no longer fits, even where a longer slide still does.

### 4. The notebook, and what comes next

The **Notebook** counts what you found, missed and imagined in the patterns that you finished. A slip grows more urgent when you make it, up to a limit, and less only when you get it right. So one that you made in several patterns takes more than one to clear. You get a miss right by finding all of that kind, and a false sighting by scoring on its near miss without falling for it. If you neither score nor fall for it, the card says that this showed nothing, and the slip stays.

If you have no slip, or have just had two near misses, the next pattern is a new one. The first near miss after that is for your most urgent slip, and in a tie, for the one that has waited longest. The second is for the slip that has waited longest, and in a tie, for the more urgent. Any tie that's left goes to imagined before missed, and then by the Notebook's order.

A slip waits from when you last finished a near miss for it, even if you have cleared it since. One that never had a near miss has waited longest of all.

The Notebook's sample book keeps your best pattern from each family, by percentage.

### 5. Saved work

- Your marks, notebook and sample book outlast a reload, and so does the slips' waiting. **Start over** erases them all. Saved counts stop at 4,294,967,295.
- Tabs share your work, and one that still shows an earlier pattern can't mark or finish the one that replaced it.
- If saved work can't be read, you begin afresh, and a line says so until you dismiss it. The next save sets the old text aside under `zellige.unread`.
- A pattern that was saved before glides could be marked keeps its pieces, marks, points and total, so it has no glides to find and no Glide tool. Its sample stays until you do as well on a pattern that counts them. A first visit and every later pattern have the tool.
- In work that was saved before slips waited, none has had a near miss, though one that was left open counts when you finish it.

### 6. Glazes

**Glazes** lists the seven that patterns are made in. Pick one, and then its replacement from a shelf of twelve shades. The board stays in view and changes at once, and every pattern and card then uses that shade and its name. If another glaze has that shade, the two trade, so that no two are ever shown in one shade. **The usual glazes** puts all seven back.

Your glazes are saved apart from your work, under `zellige.glazes`. Choosing never changes your work or what comes next, and starting over or losing your work leaves your glazes. If they can't be read, or give two glazes one shade, you get the usual ones, and Glazes says so until you choose again.

### 7. Making a mark

- Marks snap to pins and to the grid's directions, which include every symmetry that a pattern here can have.
- A mirror or a glide aims from its pin to where you point, as the dashed line shows, even if the drag began off the pin. It snaps from up to a third of the way to the next direction, which is 15° on the square grid and 10° on the honeycomb. Further off there's no dashed line, and finishing there only lets go of the pin and says why.
- A glide's slide ends at the board's pin on its line that's nearest to where you finish, or the shorter way in a tie. If that's the first pin, it's let go with no mark.
- With Mirror or Glide, a drag begins a new line at the nearest pin, even if another is held. A click or a tap finishes the line from the held pin.
- A double click counts as one. While a copy is left on the board, a press only lifts it, dragged or not.
- A second finger on the board lets go of any held pins, and that touch makes no mark until every finger has lifted. The board doesn't zoom. A finger that stays off the board doesn't count.

### 8. What the page shows

- A mirror is a solid line, and a glide is a dashed one with an arrow for its slide. Their chips show their slant.
- Once you've found the smallest repeat, marks of the kind in your hand spread to the other repeats, and with Repeat, all do. After finishing, you can choose one kind or all, even if you missed the repeat.
- Making a mark or picking a chip scrolls its verdict and slider into view. In a sideways window, finishing does that for the result and the family. You can scroll away again.
- On an upright phone, the board stays put while you mark, and the panel below it scrolls. The board shrinks if it must to leave room for the verdict, but in a window under 528 pixels high, the whole page scrolls.
- A sideways window of at least 667 by 360 shows the whole board, at least 280 pixels across, with the tools and the verdict's headline and slider. On a phone, the board stays put on the left, the panel scrolls beside it, and Glazes lies over the panel.
- With forced colors, whatever is picked has the system's highlight, and the board and the swatches keep their glazes.

## What's proved, and what's only tested

The proofs cover the rules, and not the page round them. They leave out coordinates that are large enough to overflow, and saved marks are checked for those as they're read.

**These are proved.**

- **Verdicts.** A mark is accepted exactly when every piece of the endless wall lands on one with the same glaze, outline and inlay, edge on edge. A turn or a slope that the grid lacks is refused, and so is a patch with no area. Each turn and flip keeps distances and its pin, and has the clockwise angle that its name gives. The score and the card get this same verdict, and a fault is found exactly when a mark is false. Each false claim is counted exactly once, and nothing else counts as imagined.
- **Points.** The things to find are right, distinct and each the best of its kind. Every right mark on a pin counts toward exactly one of them, apart from a glide along a mirror or on a pattern from before glides. Marks pay as rule 2 says, in any order, and are called "nothing new" or "needs no slide" just when it says. You have full points exactly when nothing is missed, and marking each thing to find gets you there.
- **Near misses.** Each is for the slip that was chosen. The board has a symmetry that its twin lacks if you miss that kind, and the other way round if you imagine it.
- **The notebook.** Finishing teaches it once, from the saved marks, and leaves those as they were. Its counts, urgency and waiting change as rule 4 says, and a near miss counts as passed exactly when it eases its slip. The next pattern is chosen by rule 4, ties included, and moving on to it can't fail, whatever was saved. However you do, a slip that stays uncleared gets one of any 60 patterns in a row.
- **Saved work.** A finished pattern takes no marks, and a tab that's behind can't mark or finish, unless it runs the page from before glides. Glides count on a first visit, and on each pattern that you move on to.
- **Glazes.** No two have the same color or name, and no inlay has its piece's color. Saved glazes are checked for that as they're read. A choice changes only the glaze that you picked and any that trades with it, and the usual glazes have the shades of their own names.

**The difference between twins is checked on every call.** A pair is used only after a check. Any pair that passes is proved to differ by just that piece, and on every pin, to gain nothing and change no other kind but the two exceptions. No lost mirror leaves a glide to find, and in a pair for glides, one has none. But a near miss that was saved before glides could be marked may have gained a glide, and one from the first edition may have gained anything.

**These are only tested.**

- All that the page shows and does is only tested. That includes rules 7 and 8, the ringed pieces, the cards' words, the family's name, the sample book, saving, tabs, earlier work, and drawing in your glazes. So is handing the rules the pattern that's on the board.
- The verdicts agree with ruler-and-compass geometry on the drawn shapes, for every recipe and kind of near miss, even for the turns and slopes that are refused outright.
- Patterns can be made, their pieces leave no gaps, and no outline passes a corner twice, so matching edges means matching shapes. A saved pattern comes back as it was, for twelve seeds of every family and kind of near miss.
- The things to find agree with the standard tables for all 17 families, and the board has the pins to mark them. No pattern has a symmetry between the pins, which would be judged right and earn nothing.
- The search finds a near miss, which loses all of its kind of mirror or turn. If it ever gave up, you'd get an ordinary pattern, which the notebook would still count as the near miss.
- A few good patterns are enough to clear a slip.
- The page fits five upright screens, and sideways windows from 667 by 360 to 2560 by 1300. With forced colors, picked buttons stand out, and have a contrast of at least 4.5 to 1.
- No two shades are closer in CIELAB than turquoise and emerald. That marks and rings are easy to see on all twelve was only judged from pictures.

## Limits

Stet's pages are experimental, and this one has been tried only in Chromium.

- Rose and turquoise, or honey and terracotta, can look alike to someone who is color-blind.
- An inlay's color follows its piece's, so it can change with the piece's in a near miss.
- "Start over" leaves saved text that can't be read.
- On a small phone, the notice that work couldn't be saved covers the verdict until you dismiss it.
- A tab that still runs the page from before glides can replace newer work, though after an ordinary update its save was refused.

## The code

    stet test           # the page tests need Chromium
    stet test --scripts # adds forced colors and mouse buttons, and needs Python 3
    stet prove
    stet release        # writes the site to site/dist

| In site/src | What it holds |
|-|-|
| rules/ | The judge, scoring, near misses, the notebook and the shades. exact.stet has the claims' own geometry, and blocks, combining, sameness and waiting hold only lemmas. |
| making/ | Plans, cutting and glazing designs, and the search for near misses. |
| state/ | What's saved, her gestures, the tool in hand, which marks show, and the mark under test. |
| board/, panel/, dialogs/ | The views. Their styles for small windows are together in site/style.css. |
| helpers/ | What the page tests share. Those are beside app.stet, in a file for each subject. |

Only a pattern's plan is saved, which is its lesson, its seed and its edition. So a change in making/ could alter a pattern that someone has begun. making/saved_plans.tests has fingerprints to catch that, and such a change needs a new edition in making/plan.stet. A page from before glides can't read work that has them, and one from before slips waited forgets their waiting when it saves.

The page uses Stet's look, icons, dialogs, tabs, shortcuts and data table. It leaves out extra/zoomable, which pans on the drag that here draws a mark, and toasts, which would part a verdict from its slider or cover a phone's board. Glazes leaves out extra/themed, which works from one brand color, and widgets/list_keys, since Tab reaches its plain buttons.
