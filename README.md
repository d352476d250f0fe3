# Where the Combs Meet

This page is for a beekeeper who wants a picture of honeycomb, or a label for their honey. Bees start a comb in several places, at different angles. Where the patches join, hexagons won't do, and cells with five and seven sides appear. The page grows such a comb, and gives you a backlit picture of it, a label at its true size, or a sheet of labels to print.

## Running it

You need Stet and Node 22.15 or later, and the tests need Chromium too. Stet's pages are experimental, and this one has only been tried in Chromium.

    stet run --watch    # serves the page at http://127.0.0.1:8080
    stet test           # runs the tests
    stet prove          # proves the claims
    stet release        # writes the site to site/dist

## Making a sheet of jar labels

1. Open the page, and choose **Hanging** under Begin with.
2. Wait about eight seconds, while the comb grows, relaxes and fills.
3. Under Odd cells, choose the style **Gold**.
4. Under Label, choose the format **Jar**.
5. Type `Hollow Oak Honey` in Name. Then type `340` in Weight, and press Enter. The label now has the name and "340 g (12 oz)".
6. Press **Save sheet**.

You get hollow-oak-honey.pdf, which is an A4 page of eight labels, each 90 mm by 60. Print it at actual size, and cut in line with the gray ticks.

## What is proved, and what is only tested

The proofs cover working out the comb, counting and filling its cells, and laying out a label and a sheet. It's only tested that those steps always finish without crashing. Handing them your design is only tested too, and so is showing, painting and saving their answers.

**Every inner wall belongs to exactly two cells.** The page checks this on every comb. It's proved that in a comb that passes, each wall with an end inside the outline belongs to exactly two of the cells that are drawn. That covers the 130 mm square that the comb is cut from. A comb can't pass by having no cells, or by leaving out one whose center is in that square, and cutting it loses no cell that has a corner in the outline. It's only tested that combs always pass, that the cells cover the outline with no gap or overlap, and that every outline fits in the square. So is deciding whether a point is inside an outline.

**Each cell's sides are counted correctly.** It's proved that a cell has one side for each corner, that the four totals count cells by their corners, and that the cells picked for marking are just those that don't have six. It's also proved that a counted cell has all its corners inside the outline. It's only tested that no cell goes uncounted unless the outline cuts it.

**A cell is added only where there's room for the minimum size.** It's proved that no two centers are ever closer than the minimum, as cells are added, as they relax, and in the comb that's drawn. It's only tested that each cell is at least nine tenths of the minimum across, that it has at least the area of a circle as wide as the minimum, and that a gap with room gets a cell when the patches meet.

**Cells away from the meeting lines stay regular.** It's proved that a cell's center stays where its patch put it, unless it touched another patch when they met, or touched a cell that did. It's also proved that relaxing adds and removes no cell, and changes no cell's patch. Finding which cells touch is only tested, and so is that relaxing evens them out. So is that every cell beyond three cells from a meeting line is a regular hexagon of its start's width and tilt, to within 0.025 mm.

**The comb is filled outward, with brood, then pollen, then honey.** It's proved that each cell gets exactly one content, in that order, when the cells are ranked by their distance from the nest. It's also proved that the brood gets its percentage of the cells, rounded down, and so do the brood and the pollen together. Cut cells count toward those shares. Measuring the distance, which is a little flattened and ragged, is only tested, and so is that the nearer cells fill first as you watch.

**A label's lettering is whole, large enough and never cut off.** The page checks this on every layout, and uses none that fails. It's proved that a layout that passes has every word that it was given, whole and in order, in at least the sizes given under Lettering, and that each line of the weight ends with a unit. The comb and the space that's set aside for each line are proved to stay 3 mm inside the cut, and clear of each other. It's also proved that ounces are rounded to the nearest tenth. Choosing the words, writing out the weight and finding a layout are only tested. So is that the painted letters stay in their space, and are as tall as they were measured to be.

**Every label on a sheet is whole, at its size and clear of the others.** For every size and both papers, it's proved that each label's box is its size plus its bleed, is at least 10 mm from the paper's edges, and overlaps no other. It's also proved that a sheet has at least one box, and as many as fit in rows and columns, and that they're turned a quarter turn only if more then fit. Writing the PDF is only tested, and no sheet has been tried on a printer.

Every other rule below is only tested. The page tests work the controls in Chromium, and read the canvas, the PNG and the PDF back. They check how far lettering reaches and which way it runs, but not what it spells. Whether it all looks right was judged by eye.

## Rules and limits

### The comb

You begin with an example or a surprise, and choose one of eight outlines. A comb has from one to eight starts, each with worker or drone cells, and you set those two widths and the minimum. The slider under the picture stops the comb's making at any moment.

The comb is grown past the outline and then cut to it. A cell that the outline cuts is drawn, but is neither marked nor counted, even if it loses only one corner.

If two starts are too close for both to have a cell, the later one doesn't grow, and the list of starts says so. Any other start outside the outline still grows, and the list notes that its patch shows only where it grows in. A point that's right on the outline isn't outside it.

The minimum is the least distance between two cells' centers. It's a percentage of the worker width, rounded down to 0.01 mm, and is shown to the nearest 0.1 mm. Drone cells need more room in proportion to their width, so a wider gap beside them may get no cell. Corners are drawn in a little, so that short walls can be seen, and that can leave a cell narrower than the minimum. A cell's width is between the middles of its walls, and the opening that's painted is 13% smaller.

No design is known whose walls fail their check. If one did, the page would say why, show an empty outline and no totals, and save no file. The design would be kept, and could still be reloaded, edited or undone.

### The marks

Odd cells are marked once the patches meet, under the meeting lines if you trace those. A corner counts however slight it is, so a cell that's marked 7 can look like a hexagon. A few corners are flat or dented until relaxing ends. After that they nearly always bend by 10° or more, and the slightest that's known bends by 3°.

The default style is Numbered. It has teal for five sides, plum for seven and navy for a rarer shape, each with its numeral. Gold has no numerals. It has pale gold, deep amber and treacle brown, each with a bright edge inside a dark wall, and they stand out on every honey and backdrop, and over brood and pollen. Until the comb is filled, empty cells are pale too, so it's mostly the wall that shows a five.

The style changes nothing in the picture but the marks, and it stays through an example, a surprise or a change of format. While the marks are off, it's remembered but can't be changed. The swatches beside the totals always follow it.

### Pins, levers and the crown

A click on the comb adds a start at the place that you pressed. Drag a start's pin to move it, its lever to tilt it, or the crown to move the brood nest. The arrow keys work on all three of these knobs, Delete removes a pin, and Escape cancels a drag.

A press takes the top knob whose face or ring it's on, and one that just misses them all still catches one. Where a label's comb is small on the screen, the knobs are up to a third smaller.

Taking hold of a knob never moves it. A pin or the crown moves as far as the pointer does. A lever turns as far as the pointer swings around its pin, the shorter way round and to the nearest degree, and stops at -30° and 30°. A drag that ends where it began is no edit.

A press also takes any number that you were typing, which may rearrange the label. The knob then goes with the comb, but a click's place and a lever's swing are measured from the comb as it was when you pressed.

### Formats and files

No format changes the comb, and each can have a dark, paper or clear backdrop. **Save picture** gives a PNG of just what's showing, without the pins or the dashed cut line. A Picture is 2,400 pixels wide.

A Jar label is a rectangle, at first 90 mm by 60, and a Lid is a circle, at first 60 mm across. Each measure is whole millimeters from 40 to 150, and each format remembers its own. The backdrop bleeds 2 mm past the cut, so a lid's is a disc, and the corners of its file are clear. A label is saved with its bleed at 600 dots to the inch, which its PNG records.

**Save sheet** gives one upright page of A4 or US Letter, at the same resolution. The labels' boxes touch, in a centered block. Gray ticks line up with a jar label's edges, a lid has a gray ring 0.2 mm outside its cut, and neither falls inside any cut.

### Lettering

A Picture and a lid have the name and the small print. A jar label also has the weight, the producer and the batch. Blank ones are left out. The producer holds 120 characters, and the name, the small print and the batch hold 60 each. The weight is whole grams from 10 to 5000, and reads like "250 g (8.8 oz)". A weight or a measure is taken when you press Enter or leave its field. One that's out of range is refused with the range, and changes nothing.

On a label, the name is at least 12 points, and the rest is at least 8. The weight's figures are at least 2 mm tall up to 50 g, 3 mm up to 200 g, 4 mm up to 1000 g, and 6 mm above that. Lines wrap only at spaces, and keep the spaces within them as typed. The weight wraps only between its grams and its ounces.

The page chooses the arrangement, and makes the lettering larger where there's room. The comb gets what's left, which has to be at least 20 mm along its longer side. If it doesn't all fit, as when a word is too long, the page says so, shows the comb without lettering, keeps the design and saves neither file. It tries only a few arrangements, so it may refuse a label that could just have been fitted by hand. The lettering is in your device's fonts, so a link may wrap differently on another device.

In every format, all the lines of a field run in the direction of its first letter. The weight, or a field with no letter, runs left to right. There's no setting for this, so an Arabic or Hebrew name that begins with a Latin word runs left to right.

### Keeping a design

The browser keeps one design, which is the last that you edited in any tab. **Copy link** gives an address that opens the same design with all its choices, and is the way to keep another. So copy the link to yours before you edit someone else's. Links and saved designs from earlier versions of the page still open, as a Picture if they have no format, and as Numbered if they have no style.

Looking at a link doesn't replace the saved design, and nor does Undo or Redo in a tab that's out of date. An edit in either does, and so does redoing that edit. The page warns you each time that it replaces a saved design that wasn't showing, unless the warning is still there. Taking the edit back saves your own design again, and one more Undo shows it. Undo goes back 1,000 steps through any of your choices, and lasts until you leave the page.

## The code

It's all in `site/src/`. The page tests are at its top, with a file for each subject, and other tests are beside the code that they test.

- `rules/` has the plain functions and all the claims. A `plan` grows into a `foundation` of cell centers (`growth`), which is relaxed (`seams`), given walls (`mesh`), cut to an outline (`comb`) and filled (`stores`). `builder` runs the geometry as Wasm. For a label, `arranging` proposes places for the comb and the `wording`, `layout` checks them, and `paper` tiles the sheet.
- `studio`, `playback`, `fitting` and `hive` hold the state: the design, the moment, the label's layout and the comb. `hive` reaches the builder through the port in `bees`, so that a test can make it fail.
- `views/` has the controls, and `input/` handles presses and keys on the picture.
- `paint/` draws a `scene` on a canvas, and `files/` makes the PNG and the PDF.
- `testing/` has the tests' helpers, such as a `Hand` to press with and a `Magnifier` to read colors.

The page uses Stet's look, icons, toasts, tooltips, shortcuts and extra/undo. It leaves out extra/zoomable, whose drags, double clicks and arrow keys would compete with the pins. It also leaves out extra/data_table, since the starts are a few rows of controls with nothing to sort or filter, and widgets/tabs, since the panels fit beside the picture or scroll under it.
