# Reviews

## 2027-01-08, at 9794418

I drove the released page in Chromium, with a mouse at 1440 by 900 and a finger at 390 by 800, and found two bugs.

### Bugs, worst first

**1. A lever, a pin or the crown jumps if it's taken just after typing a weight or a measure.**

- **Input:** on a fresh page (Three ways), choose the Jar format and type the name "Hollow Oak Honey". Type 340 in Weight, and don't press Enter. With the mouse, press on the middle of the lever of start 2, move up by one pixel, and let go.
- **Right answer:** the weight is taken, and the tilt stays within a degree of 8°, as it does if Enter is pressed first. README says that a weight is taken on leaving its field, that taking hold of a knob never moves it, and that a lever turns only as far as the pointer has swung.
- **What it did:** the tilt became 30°, and a different comb grew and was saved. The totals went from 14, 12, 317 and 1 to 10, 11, 316 and 0. Undo brings the comb back.
- **Also seen:** with 80 typed in Height instead, the same one-pixel move turned that lever to -30°, threw pin 1 from (-31, -19) mm to (-65, -2.7), outside the comb, and moved the crown by 41 mm. A click on the comb, 40 pixels right of pin 1 and 20 below it, added no start. Knobs jump after 120 in Width too, and the lever after 40 in a lid's Diameter. One try with a finger didn't jump.

**2. An edit to a link's comb can replace the saved design without the warning.**

- **Input:** choose Two halves, so that it's saved, and open a link to another design. Type a letter in Small print and delete it, which saves Two halves again. Wait for that letter's warning to go, which takes 5 seconds. Now click on the Brood slider, or type in Small print.
- **Right answer:** the warning "This replaces the comb that you had saved…" shows again. README says that when an edit replaces the saved design, "the page says so". It does if the edit is a click on Heart instead.
- **What it did:** the link's design was saved over Two halves, with no warning. Leaving the page then loses Two halves.

### For the owner to decide

- **Should a weight's number stay with its unit?** README lets a line wrap at any space. A jar label of 50 by 40, with the name "Oak Honey" and the weight 340, is saved with the weight on three lines: "340", "g (12" and "oz)". Of 131 random labels that fitted, 5 parted a number from its unit, including two of 90 by 60 with weights over 1000 g.
- **Is a gold five plain enough before the comb is filled?** README names this gap. With Patchwork, Heart and Gold, stopped near the end of Relax, the fives are nearly the color of the empty cells, and are easy to miss beside the sevens. That moment can be saved. In the finished comb they're plain.

### Tried, and nothing wrong

- **The comb:** 6,000 plans with tied, huddled and corner starts and extreme widths, against the tests' own checks of walls, tiling, minimum size and regular cells.
- **Gold:** the totals, Undo, marks off, a reload and the slider. The PNG is the same after a round trip between the styles, and the same in both with the marks off. I looked at it over brood and pollen, and on a label with the meeting lines.
- **Labels:** 150 random ones, of which the 131 that fitted kept their 3 mm margins on the canvas. Names with tabs, odd spaces, accents, emoji and Hebrew, and the most words that the fields take. Refused measures, and saving straight from a field, both when the label then fits and when it doesn't.
- **Sheets:** turned and upright, on both papers, and the largest, which took 2 seconds. Each PDF drew the label as often as it should. I didn't view or print one.
- **Keeping a design:** two tabs, replacing a design and getting it back, and Ctrl+Z from a button, a slider and a switch.
