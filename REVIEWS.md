# Reviews

Bugs 1 to 3 below have since been fixed, and so have the weight's wrapping and the direction of Arabic and Hebrew. The owner chose to leave the gold five as it is.

## 2027-01-08, at 9794418

I drove the released page in Chromium, with a mouse at 1440 by 900 and a finger at 390 by 800, and found two bugs.

### Bugs, worst first

**1. A lever, a pin or the crown jumps if it's taken just after typing a weight or a measure.**

- **Input:** on a fresh page (Three ways), choose the Jar format and type the name "Hollow Oak Honey". Type 340 in Weight, and don't press Enter. With the mouse, press on the middle of the lever of start 2, move up by one pixel, and let go.
- **Right answer:** the weight is taken, and the tilt stays within a degree of 8°, as it does if Enter is pressed first. README says that a weight is taken on leaving its field, that taking hold of a knob never moves it, and that a lever turns only as far as the pointer has swung.
- **What it did:** the tilt became 30°, and a different comb grew and was saved. The totals went from 14, 12, 317 and 1 to 10, 11, 316 and 0. Undo brings the comb back.
- **Also seen:** with 80 typed in Height instead, the same one-pixel move turned that lever to -30°, threw pin 1 from (-31, -19) mm to (-65, -2.7), outside the comb, and moved the crown by 41 mm. A click on the comb, 40 pixels right of pin 1 and 20 below it, added no start. Knobs jump after 120 in Width too, and the lever after 40 in a lid's Diameter. One try with a finger didn't jump.

**2. An edit to a link's comb can replace the saved design without the warning.**

- **Input:** choose Two halves, so that it's saved, and open a link to another design. Type a letter in Small print and delete it, which saves Two halves again. Wait for that letter's warning to go, which takes 5 seconds. Now click on the Brood slider, or type in Small print.
- **Right answer:** the warning "This replaces the comb that you had saved…" shows again. README says that when an edit replaces the saved design, "the page says so". It does if the edit is a click on Heart instead.
- **What it did:** the link's design was saved over Two halves, with no warning. Leaving the page then loses Two halves.

### For the owner to decide

- **Should a weight's number stay with its unit?** README lets a line wrap at any space. A jar label of 50 by 40, with the name "Oak Honey" and the weight 340, is saved with the weight on three lines: "340", "g (12" and "oz)". Of 131 random labels that fitted, 5 parted a number from its unit, including two of 90 by 60 with weights over 1000 g.
- **Is a gold five plain enough before the comb is filled?** README names this gap. With Patchwork, Heart and Gold, stopped near the end of Relax, the fives are nearly the color of the empty cells, and are easy to miss beside the sevens. That moment can be saved. In the finished comb they're plain.

### Tried, and nothing wrong

- **The comb:** 6,000 plans with tied, huddled and corner starts and extreme widths, against the tests' own checks of walls, tiling, minimum size and regular cells.
- **Gold:** the totals, Undo, marks off, a reload and the slider. The PNG is the same after a round trip between the styles, and the same in both with the marks off. I looked at it over brood and pollen, and on a label with the meeting lines.
- **Labels:** 150 random ones, of which the 131 that fitted kept their 3 mm margins on the canvas. Names with tabs, odd spaces, accents, emoji and Hebrew, and the most words that the fields take. Refused measures, and saving straight from a field, both when the label then fits and when it doesn't.
- **Sheets:** turned and upright, on both papers, and the largest, which took 2 seconds. Each PDF drew the label as often as it should. I didn't view or print one.
- **Keeping a design:** two tabs, replacing a design and getting it back, and Ctrl+Z from a button, a slider and a switch.

## 2027-01-08, a second look, at 6e87bd1

I drove the released page in Chromium, mostly where the review above didn't go. I found one new, small bug, and another way into its bug 2. No code has changed since that review, so its two bugs are still open.

### Bugs, worst first

**3. Dragging the crown moves a pin instead, if the pin is close by.**

- **Input:** on a fresh page at 390 by 800, choose Island. Put a finger on the very middle of the crown, which is in plain sight 6 pixels below the edge of pin 1, and drag it 40 pixels to the right.
- **Right answer:** the brood nest moves, and the walls and the totals stay as they were. README says that the crown moves the brood nest, and the finger was on the crown and not on the pin.
- **What it did:** the crown stayed put. Pin 1 went from (0, -4) mm to (17.8, -4), and a different comb grew and was saved. The totals went from 19, 19, 480 and 0 to 22, 22, 478 and 0. Undo brings the comb back.
- **Also seen:** with a finger at 375 by 667, and on a jar label and a lid at 390 by 800. With a mouse too, on Island with a name and small print: as a Picture at 1280 by 600, and as a lid at 1366 by 650. The crown moved as it should at 412 by 915.

**More on bug 2: it needs no typing.**

- **Input:** choose Two halves, so that it's saved, and open a link to another design. Drag the Brood slider away and back to where it began, and let go, which leaves Two halves saved. Wait for the warning to go. Now drag the same slider to another value.
- **Right answer:** the warning shows again, as in bug 2.
- **What it did:** the link's design was saved over Two halves, with no warning.

### For the owner to decide

- **Should a name in Arabic or Hebrew be set from right to left as a whole?** Its words are, but a mark at its end goes on the wrong side. The name "عسل السدر الجبلي!" is saved with the "!" at the right, before the first word.

### Tried, and nothing wrong

- **The proved rules, in the released page:** 250 random links, each finished and at a moment of relaxing. I recorded the shapes that were painted, and checked the walls, the distances between centers, the numerals and the totals with code of my own. The only differences were in 8 designs that have a corner exactly on the outline, where the page counts one cell fewer. The rim hides such a corner, so I don't call that a bug.
- **Older versions:** I built the first version, the one before labels and the one before Gold, and made two designs in each. As a saved design and as a link, each gives the same PNG today, byte for byte.
- **Sheets:** I looked at four in Chromium's PDF viewer: upright, turned, clear on US Letter, and lids. The counts, ticks and rings look right, and nothing is mirrored. I didn't print one.
- **Fitting:** six wordings, at every diameter from 40 to 90 mm and along four runs of jar sizes from 40 to 150. A label that fitted never stopped fitting as it grew.
- **Keeping a design:** Back and Forward between one's own design and an edited link, links with extra or broken parts, and storage that's full or blocked, where the page says that it couldn't save.
- **Input:** Ctrl+Z after the control in focus is removed or disabled, Escape after resting on a knob, two fingers on two pins, Japanese composed past the name's limit, odd ways to write a weight, and typing while the comb grows.
- **Pictures and windows:** a Picture's lettering with 60 wide letters, stacked accents and emoji, and five formats and sizes in six windows from 320 by 568 up, where nothing spilled sideways.
