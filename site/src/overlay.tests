import test_tabs { BrowserTab, TestColor, css }
import ./helpers { census_of, color_at, let_it_paint, open_finished }
import ./rules/cell { Cell }
import ./rules/comb { Comb }
import ./rules/examples { Example }
import ./rules/helpers as rule_helpers { built_from }
import ./rules/polygon
import ./rules/seams

with test_tabs

const teal = TestColor { r: 15, g: 127, b: 140, a: 255 }
const plum = TestColor { r: 142, g: 42, b: 110, a: 255 }

fn first_comb() -> Comb {
  built_from(Example.three_ways.design().plan, :hexagon, seams.rounds).comb
}

// This counts the cells around one, so it doesn't rest on the page's own count of its sides.
fn neighbor_count(comb: Comb, cell: Cell) -> Int {
  (comb.whole + comb.cut).count(
    other => other.center != cell.center and other.corners.any(corner => cell.corners.has(corner))
  )
}

// The color just to the left of where a cell's numeral would be.
fn color_in(tab: BrowserTab, cell: Cell) -> TestColor {
  middle = polygon.centroid(cell.corners)
  color_at(tab, F64(middle.x - 160) / 100.0, F64(middle.y) / 100.0)
}

test "the overlay and the census both follow each cell's number of neighbors" {
  set_time_limit(120s)
  tab = open_finished()
  comb = first_comb()
  counts = comb.whole.map(cell => neighbor_count(comb, cell))
  expect counts.count(n => n == 5) > 5
  expect tab.texts(css(".census dt")) == ["Five sides", "Seven sides", "Six sides", "Rarer shapes"]
  expect census_of(tab) == [
    counts.count(n => n == 5),
    counts.count(n => n == 7),
    counts.count(n => n == 6),
    counts.count(n => n < 5 or n > 7),
  ]
  for i, cell in comb.whole {
    color = color_in(tab, cell)
    expect (color == teal, color == plum) == (counts[i] == 5, counts[i] == 7)
  }
}

test "an odd cell that the outline cuts isn't marked" {
  tab = open_finished()
  comb = first_comb()
  cut = comb.cut.filter(cell => cell.corners.size != 6 and comb.contains(cell.center))
  expect not cut.is_empty()
  for cell in cut { expect not [teal, plum].has(color_in(tab, cell)) }
}

test "without the overlay the odd cells are golden too, and are still counted" {
  tab = open_finished()
  before = census_of(tab)
  tab.click("Mark the odd cells")
  let_it_paint()
  expect census_of(tab) == before
  for cell in first_comb().whole.filter(cell => cell.corners.size != 6) {
    color = color_in(tab, cell)
    expect color.r > color.g > color.b
  }
}

test "the meeting lines are traced only when they're asked for" {
  tab = open_finished()
  walls = first_comb().meeting_walls.filter(wall => wall.from.is_within(3500))
  middles =
    walls.map(wall => (F64(wall.from.x + wall.to.x) / 200.0, F64(wall.from.y + wall.to.y) / 200.0))
  expect middles.size > 20
  tab.click("Mark the odd cells")
  let_it_paint()
  expect middles.all(((x, y)) => color_at(tab, x, y).b < 180)
  tab.click("Trace the meeting lines")
  let_it_paint()
  expect middles.all(((x, y)) => color_at(tab, x, y).b > 200)
}

// In any typeface, a 5 has a bowl at its lower right, where a 7 has nothing.
test "the fives and the sevens have their own numerals" {
  tab = open_finished()
  tab.resize(1600, 1200)
  let_it_paint()
  for cell in first_comb().whole.filter(cell => cell.corners.size is 5 | 7) {
    middle = polygon.centroid(cell.corners)
    has_bowl = [55, 75, 95].any(
      right => color_at(tab, F64(middle.x + right) / 100.0, F64(middle.y + 50) / 100.0).g > 200
    )
    expect has_bowl == (cell.corners.size == 5)
  }
}
