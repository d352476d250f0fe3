// A Picture's lettering and backdrop, as the page shows them.
import test_tabs { BrowserTab }
import ./rules/point { Point }
import ./testing/magnifier { on_canvas }
import ./testing/tabs { let_it_paint, open_finished, place_of }

with test_tabs

// How many of the whole millimeters along a stretch of the name's line have bright ink on them.
fn inked(tab: BrowserTab, from: Int, to: Int) -> Int {
  let_it_paint()
  canvas = on_canvas(tab)
  List
    .filled_by(to - from, i => canvas.color_at(Point(100 * (from + i), 8300)))
    .count(color => color.r > 150)
}

test "a name is lettered under the comb, and a long one still fits" {
  tab = open_finished()
  tab.type("Name", "MMM")
  expect inked(tab, -15, 15) > 3 and inked(tab, 25, 45) == 0
  expect place_of(tab, "Start 3") == (3.0, 33.0)
  tab.paste("Name", "M".repeat(17))
  expect inked(tab, 45, 64) > 1 and inked(tab, 66, 75) == 0
}

test "a name is undone all at once" {
  tab = open_finished()
  tab.type("Name", "Oak")
  tab.click("Undo")
  expect tab.value("Name") == "" and tab.is_disabled("Undo")
}

test "the backdrop can be paper, or clear around a solid comb" {
  tab = open_finished()
  tab.click("Paper")
  let_it_paint()
  expect on_canvas(tab).color_at(Point(-7000, -7000)).g > 220
  tab.click("Clear")
  let_it_paint()
  expect on_canvas(tab).color_at(Point(-5800, 0)).a == 0
    and on_canvas(tab).color_at(Point(-5400, 0)).a == 255
}
