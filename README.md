# Where the Combs Meet

Bees start a comb in several places, at different angles. Where the patches join, hexagons won't do, and cells with five and seven sides appear. This page grows such a comb, and gives you a backlit picture of it, a honey label at its true size, or a sheet of labels to print.

    stet run --watch    # serves it at http://127.0.0.1:8080
    stet test           # runs the tests, which need Node 22.15 or later, and Chromium
    stet prove          # proves the claims
    stet release        # writes the site to site/dist

It's written in Stet, whose pages are experimental. It has only been tried in Chromium.

## Using it

- **Begin** with an example or a surprise, and choose one of eight outlines.
- **Click the comb** to add a start, up to eight. Drag its pin to move it, and its lever to tilt it. The crown moves the brood nest. The arrow keys work on all three, Delete removes a pin, and Escape cancels a drag.
- **Give each start** worker or drone cells, and set those two widths and the minimum.
- **Watch** the patches grow, relax and fill, or stop at any moment with the slider under the picture.
- **Mark the odd cells** with numerals or in gold, trace the meeting lines, add a name, and choose a dark, paper or clear backdrop.
- **Choose a format:** Picture, or a Jar or Lid label that has a size in millimeters.
- **Save picture** downloads what's showing, without the pins, as a PNG. A Picture is 2,400 pixels wide. **Save sheet** downloads a PDF of labels. **Copy link** gives an address that grows the same comb, on the same label.

A press on the face of a pin, a lever's knob or the crown, or on the ring around it, takes that one. Where faces overlap it takes the one on top, and a press that just misses them all still catches one.

Taking hold of a pin, a lever or the crown never moves it, wherever you take it. A lever turns by as much as the pointer has swung around its pin since then, the shorter way round, to the nearest degree, and stops at -30° and 30°. A drag that ends at the tilt or the place where it began is no edit.

A press may take a number that you were typing, and so rearrange the label. The knob then goes with the comb, and still moves only as far as the pointer does, and a lever swings around where its pin was. A click adds its start at the place in the comb that was under the pointer as you pressed.

The browser keeps one design, which is the last that you edited in any tab. Looking at a link doesn't replace it, and nor does Undo or Redo in a tab that's out of date. An edit in either does, and the page says so each time, unless that warning is still showing. Taking that edit back saves your own design again, and one more Undo shows it. Redoing the edit warns you again. Undo goes back 1,000 steps, and lasts until you leave the page. A link is the way to keep another design, so **copy the link to yours before you edit someone else's.**

The comb is grown past the outline and then cut to it. A cell that the outline cuts is drawn, but is neither marked nor counted, even if it loses only one corner.

If two starts are too close for both to have a cell, the later one doesn't grow, and the list of starts says so. Any other start whose point is outside the outline still grows, and the list has a note that its patch shows only where it grows in. A point that's right on the outline isn't outside it.

## Marks

The marks have two styles. **Numbered** is the default, and is what every older design and link has: teal for five sides, plum for seven and navy for a rarer shape, each with its numeral. **Gold** has no numerals. Five sides are pale gold and seven are deep amber, each with a fine edge. A rarer shape is still marked, in a brown as dark as treacle, so that it's taken for neither of those nor for a hexagon. The edge is a bright line inside a dark wall. Until the comb is filled, its empty cells are pale too, so it's mostly the wall that shows a five. The swatches beside the totals follow the style, even while the marks are off.

While the marks are off, the style can't be changed, and is remembered. It's kept, linked and undone like any other choice, and stays through an example, a surprise or a change of format. It changes nothing in the picture but the marks, which appear when the patches meet, under the meeting lines.

## Labels

A **Jar** label is a rectangle, at first 90 mm by 60, and a **Lid** is a circle, at first 60 mm across. Each measure is whole millimeters from 40 to 150, and each format remembers its own. The backdrop bleeds 2 mm past the cut, so a lid's is a disc, and the corners of its file are clear. The dashed cut line is only on the page.

A lid has the name and the small print. A jar label also has the weight, the producer (120 characters) and the batch (60), unless they're blank. The weight is whole grams from 10 to 5000, and reads like "250 g (8.8 oz)". A measure or a weight is taken when you press Enter or leave its field. One that's out of range is refused with the range, and changes nothing.

The name is at least 12 points, and the rest at least 8. The weight's figures are at least 2 mm tall up to 50 g, 3 mm up to 200 g, 4 mm up to 1000 g, and 6 mm above that. Lines wrap only at spaces, so a word that's too long for the label doesn't fit. Spaces within a line are kept as typed. The weight goes on one line, or on two as "340 g" and "(12 oz)", or else it doesn't fit.

The name, the small print, the producer and the batch each run in the direction of their own first letter, on all their lines and in every format, including a Picture. With no letter they run left to right, as the weight always does. **That one rule is the limit:** there's no setting for it, so an Arabic or Hebrew name that begins with a Latin word runs left to right.

The page chooses the arrangement, and makes the lettering larger where there's room. The comb gets what's left, which has to be at least 20 mm along its longer side. Both stay 3 mm inside the cut, and clear of each other. If they can't, the page says so, shows the comb without lettering, and saves neither file. The design is kept. The lettering is in your device's fonts, so a link may wrap differently on another device.

**Save picture** gives one label with its bleed, at 600 dots to the inch, which the PNG records. **Save sheet** gives one upright page of A4 or US Letter, at the same resolution, to print at actual size. Each label takes a box of its size plus its bleed. The boxes touch, as many as fit 10 mm from the paper's edges, in a centered block. They're all turned a quarter turn if more then fit. Gray ticks line up with a jar label's edges, and a lid has a gray ring 0.2 mm outside its cut.

On a label whose comb is small on the screen, the pins, levers and crown are up to a third smaller.

## The rules that it keeps

The proofs cover working out the comb, counting and filling its cells, and laying out a label and a sheet. Handing your design to those steps is only tested, and so is showing, painting and saving their answers. It's also only tested that they always finish without crashing.

### Every inner wall belongs to exactly two cells

- **Checked on every comb.** If one fails, the page shows an empty outline, says why, shows no totals, and won't save a picture. The design is kept, still opens after a reload, and can be edited or undone. No plan is known to fail, so the tests of that use a fake builder.
- **Proved** of any comb that passes: each wall with an end inside the outline belongs to exactly two of the cells that are drawn. This covers the 130 mm square that the comb is cut from. A comb can't pass by having no cells, or by leaving out one whose center is in that square, and cutting it loses no cell that has a corner in the outline (`mesh.stet`, `comb.stet`, `builder.stet`).
- **Only tested:** that the geometry always passes, that the cells cover the outline with no gap or overlap, that every outline fits in the square, and deciding whether a point is inside an outline.

### The overlay counts each cell's sides correctly

- **Proved:** a cell has one side for each corner of its shape. The four totals count cells by their corners, and the cells picked for marking are just those that don't have six. A cell that's counted has all its corners inside the outline (`cell.stet`, `census.stet`, `comb.stet`).
- **Only tested:** that just the cells that the outline crosses are left uncounted, and the painting. Page tests read the marks and the totals back, and compare them with a count of each cell's neighbors, when the comb is finished, after edits and Undo, and during relaxing. They read the numerals 4, 5, 7, 8 and 9 too, and each gold mark's shade and edge.

A corner counts however slight it is, so once in a while a cell that's marked 7 looks like a hexagon. Until relaxing ends, a few corners are flat or dented. In a finished comb they nearly always bend by 10° or more, and the slightest that's known bends by 3°. The tests ask for 10° of fixed plans only, including 200 scattered ones, so that slight corners can't become common unnoticed.

### A new cell is added only where there's room for the minimum size

**The minimum is the least distance between two cells' centers.** So each cell has room for a circle that wide, which overlaps no other cell's circle. It's a percentage of the worker width, rounded down to 0.01 mm, and the page shows it to the nearest 0.1 mm.

**It isn't the least width of a drawn cell.** Corners are drawn in a little, so that short walls can be seen, and that can leave a cell narrower than the minimum. In random plans, about 1 finished comb in 80 had such a cell, and about 1 in 5 had one at some moment before relaxing ended. The narrowest that a search of some 140,000 plans found was 8.5% under. These widths are between the middles of the walls, and the opening that's painted inside them is 13% smaller.

- **Proved:** no two centers are ever closer than the minimum, as cells are added, as they relax, and in the comb that's drawn (`ground.stet`, `seams.stet`, `builder.stet`).
- **Only tested:** that each cell is at least nine tenths of the minimum across at its narrowest, and has at least the area of a circle as wide as the minimum. So is that a gap with room gets a cell when the patches meet. Drone cells need more room than the minimum, in proportion to their width, so a wider gap beside them may get none.

### Cells away from the meeting lines stay regular

- **Proved:** a cell's center stays where its patch put it, unless it touched another patch when they met, or touched a cell that did. Relaxing adds and removes no cell, and changes no cell's patch (`seams.stet`).
- **Only tested:** finding which cells touch, that relaxing evens them out, and the shapes that result. Beyond three cells from where the patches met, every cell is a regular hexagon of its start's width and tilt, to within 0.025 mm.

### The comb is filled outward, with brood, then pollen, then honey

- **Proved:** each cell gets exactly one content. When the cells are ranked by how far they are from the nest, the brood comes first, then the pollen, and then the honey. The brood gets its percentage of the cells, rounded down, and so do the brood and the pollen together (`stores.stet`). Cut cells count toward those shares.
- **Only tested:** measuring how far a cell is from the nest, which is a little flattened and has ragged bands. So is the timing: that as you watch, the nearer cells fill first.

### Every label on a sheet is whole, at its size, inside the margins and clear of the others

- **Proved** of the boxes that the labels go in, for every size and both papers: each is the label's size plus its bleed, is at least 10 mm from the paper's edges, and overlaps no other. There's at least one, and as many as fit in rows and columns, and they're turned only if more then fit (`paper.stet`).
- **Only tested:** that the block is centered and its boxes touch, that the gray ticks and rings line up with each cut and fall inside none, and writing the PDF. Tests read it back, find a label in each box, and compare its picture with the saved PNG. It has been looked at in Chromium's viewer, but not printed.

### A saved label has all its lettering, large enough, and never cut off

- **Checked on every layout.** One that fails isn't used, and if none passes, the page says that it doesn't fit.
- **Proved** of any layout that passes: it has every word that it was given, whole and in order, in type of at least the sizes above, and each line of the weight ends with "g" or "oz)". The comb and the space that's set aside for each line are at least 3 mm inside the cut, and none of them overlaps another (`layout.stet`, `arranging.stet`). It's also proved that ounces are rounded to the nearest tenth (`weight.stet`).
- **Only tested:** that each line's letters stay within its space, and that the weight's figures are as tall as they were measured to be. So are choosing the words for each format, which way they run, writing out the weight, the comb's 20 mm, that it uses the spare room, and that a label that doesn't fit can't be saved. So is finding a layout: the search tries a few arrangements, so a label that's refused might just have been fitted by hand. Tests measure the margins, the lines and the heights of letters and figures in saved PNGs.

### No format changes the comb, and older designs give the same picture

This is only tested. The totals are read back in each format, and a link from before there were formats opens as a Picture, whose PNG is the same after a visit to Jar.

### The style changes only the marks, and Numbered gives the same picture as before

This is only tested. Tests compare every dot of a Picture, a jar label and a lid in the two styles, and allow a difference only in an odd cell or on its wall. With the marks off, or before the patches meet, the files are the same. An older link or saved design opens as Numbered, and the link's PNG is the same after a visit to Gold. That Numbered's PNGs are those from before there were styles was checked once by hand, by the checksums of ten designs.

Tests also measure how far each gold mark's color is from the hexagons beside it, on each honey and backdrop and over brood and pollen. Whether it looks right was judged by eye, on a screen.

### The saved picture is what's showing

This is only tested. Tests decode the PNG, compare 300 of its pixels with the canvas, and read its marks, numerals, meeting lines, lettering and backdrop, for a finished comb and for one that hasn't relaxed. They check how far the lettering reaches and which end of each line has its punctuation, and not what it spells.

The controls, dragging, the notes in the list of starts, Undo, keeping the design, the warning that it's been replaced, and links are only tested too.

## The code

- `site/src/rules/` has no vars or views. A `plan` is grown into a `sheet` of cell centers (`growth`), which is plugged and relaxed (`seams`), given walls (`neighbors`, `mesh`), cut to an `outline` (`comb`) and filled (`stores`). `builder` runs the geometry as Wasm.
- A label's `wording` is broken into rows and stacked in `blocks`. `arranging` proposes places for those and the comb, `layout` checks them, and `paper` tiles the labels.
- `site/src/paint/` draws on the canvas, and `site/src/files/` makes the PNG and the PDF.
- `studio`, `playback`, `hive` and `fitting`, in `site/src/`, hold the state, and `site/src/views/` has the controls. `hive` reaches the builder through the port in `bees`, so that a test can make it fail.
- `levers.tests` drags the knobs by their edges, with a mouse and a finger, and `rules/handles.tests` draws designs, grips and swings. `rearranging.tests` presses while a number is being typed, and `faces.tests` presses among knobs that overlap.
- `losing.tests` draws runs of edits, links, Undo and other tabs' saves, and checks that none loses a saved design, or replaces one that isn't showing without one warning.
- `warning.tests` tries that warning with a field, a slider and Redo, and `direction.tests` reads which way saved lettering runs.
- `gold.tests` checks how the gold marks are painted, and `mark_style.tests` checks choosing the style.
- `png.tests`, `marks.tests` and `ink.tests` read pictures back for the page tests, and `files/reading.tests` reads PDFs.

The page uses Stet's look, icons, toasts, tooltips, shortcuts and extra/undo. It leaves out extra/zoomable, whose drags, double clicks and arrow keys would compete with the pins. It also leaves out extra/data_table, since the starts are a few rows of controls with nothing to sort or filter, and widgets/tabs, since the panels fit beside the picture or scroll under it.
