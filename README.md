# Where the Combs Meet

Bees start a comb in several places, at different angles. Where the patches join, hexagons won't do, and cells with five and seven sides appear. This page grows such a comb, and gives you a backlit picture of it for a honey label.

    stet run --watch    # serves it at http://127.0.0.1:8080
    stet test           # runs the tests, which need Node 22.15 or later, and Chromium
    stet prove          # proves the claims
    stet release        # writes the site to site/dist

It's written in Stet, whose pages are experimental. It has only been tried in Chromium.

## Using it

- **Begin** with an example or a surprise, and choose one of eight outlines.
- **Click the comb** to add a start, up to eight. Drag its pin to move it, and its lever to tilt it. The crown moves the brood nest. The arrow keys work on all three, Delete removes a pin, and Escape cancels a drag.
- **Give each start** worker or drone cells, and set those two widths and the minimum.
- **Watch** the patches grow, relax and fill, or stop at any moment with the slider under the picture.
- **Mark the odd cells** or trace the meeting lines, add a name, and choose a dark, paper or clear backdrop.
- **Save picture** downloads what's showing, without the pins, as a PNG that's 2,400 pixels wide. **Copy link** gives an address that grows the same comb.

The browser keeps one design, which is the last that you changed in any tab. A link replaces it only when you edit that link's comb, and Undo then still leads back to your own, until you leave the page.

The comb is grown past the outline and then cut to it. Cells that the outline cuts are drawn, but aren't marked or counted. If two starts are too close for both to have a cell, the later one doesn't grow, and the list of starts says so. The minimum is a share of the worker width, so it changes with that.

## The rules that it keeps

**Every inner wall belongs to exactly two cells.** This is checked every time that a comb is built, and one that failed wouldn't be drawn. It's proved that the check passes only if each wall with an end in the comb's square frame has exactly two cells (`mesh.stet`). That the geometry always passes, that the cells leave no gap or overlap, and that every outline fits in the frame are only tested.

**The overlay counts each cell's sides correctly.** It's proved that a cell's sides are just those of its closed shape, that the four totals count cells by their corners, and that the cells picked for marking are just those without six (`cell.stet`, `census.stet`). Deciding which cells the outline cuts is only tested, and so is the painting. Page tests read each cell's mark back from the canvas, and compare it with a count of its neighbors.

**A new cell is added only where there's room for the minimum size.** It's proved that no two cells' centers are ever closer than the minimum width, as cells are added and as they relax (`ground.stet`, `seams.stet`). That the walls then enclose at least the area of a circle that wide is only tested.

**Cells away from the meeting lines stay regular.** It's proved that relaxing moves only the cells that were picked as loose (`seams.stet`). Picking them is only tested, and so is the result: beyond three cells from where the patches met, every cell is a regular hexagon of its start's width and tilt, to within 0.025 mm.

It's also proved that the comb is filled with all its brood first, then its pollen, then its honey (`stores.stet`). That this order runs outward from the nest is only tested, as are the controls, dragging, Undo, saving and links.

## The code

- `site/src/rules/` has no vars or views. A `plan` is grown into a `sheet` of cell centers (`growth`), which is plugged and relaxed (`seams`), given walls (`neighbors`, `mesh`), cut to an `outline` (`comb`) and filled (`stores`). `builder` runs the geometry as Wasm.
- `site/src/paint/` draws on the canvas.
- `studio`, `playback` and `hive`, in `site/src/`, hold the state, and `site/src/views/` has the controls.

The page uses Stet's look, icons, toasts, tooltips, shortcuts and extra/undo. It leaves out extra/zoomable, whose drags, double clicks and arrow keys would compete with the pins. It also leaves out extra/data_table, since the starts are a few rows of controls with nothing to sort or filter, and widgets/tabs, since the panels fit beside the picture or scroll under it.
