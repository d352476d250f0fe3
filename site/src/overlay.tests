import test_tabs { BrowserTab, css }
import ./rules/cell { Cell }
import ./rules/comb { Comb }
import ./rules/design { Design }
import ./rules/examples { Example }
import ./rules/helpers { neighbor_counts }
import ./rules/link
import ./rules/plan { Plan, Spot, Start }
import ./rules/point { Point }
import ./rules/polygon
import ./testing/magnifier { on_canvas }
import ./testing/marks { comb_of, expect_marks, mark_on, navy, numeral_in, plum, teal }
import ./testing/tabs { census_of, let_it_paint, open_finished }

with test_tabs

fn first_comb() -> Comb { comb_of(Example.three_ways.design()) }

// It's just to the left of where the cell's numeral would be.
fn beside_numeral(cell: Cell) -> Point {
  middle = polygon.centroid(cell.corners)
  Point(middle.x - 160, middle.y)
}

fn expect_overlay(tab: BrowserTab, comb: Comb) {
  let_it_paint()
  counts = neighbor_counts(comb)
  expect census_of(tab) == [
    counts.count(n => n == 5),
    counts.count(n => n == 7),
    counts.count(n => n == 6),
    counts.count(n => n < 5 or n > 7),
  ]

  expect_marks(comb, on_canvas(tab))
}

test "the overlay and the census both follow each cell's number of neighbors" {
  set_time_limit(120s)
  tab = open_finished()
  expect neighbor_counts(first_comb()).count(n => n == 5) > 5
  expect tab.texts(css(".census dt")) == ["Five sides", "Seven sides", "Six sides", "Rarer shapes"]
  expect_overlay(tab, first_comb())
}

test "they follow each kind of edit, and Undo" {
  set_time_limit(240s)
  tab = open_finished()
  var design = Example.three_ways.design()
  tab.click("Drop")
  design.outline = :drop
  expect_overlay(tab, comb_of(design))

  tab.type("Worker", "620")
  design.plan.worker_width = 620
  expect_overlay(tab, comb_of(design))

  tab.press_in("Start 3", "up")
  design.plan.starts[2].at = Spot(300, 3200)
  expect_overlay(tab, comb_of(design))

  tab.click("Remove start 1")
  expect_overlay(tab, comb_of(Design {
    ..design,
    plan: Plan { ..design.plan, starts: design.plan.starts[1..] },
  }))

  tab.click("Undo")
  expect_overlay(tab, comb_of(design))
}

// Its small cells meet very large ones, which makes cells of four, eight and nine sides until
// relaxing evens them out.
const ill_matched = Design {
  plan: Plan {
    starts: [Start { at: Spot(-2500, 0) }, Start { at: Spot(3100, 300), tilt: 9, size: :drone }],
    worker_width: 450,
    drone_width: 1000,
    squeeze: 75,
  },
  outline: :round,
}

test "they follow the rounds of relaxing, and there are no marks before the patches meet" {
  set_time_limit(240s)
  tab = open_finished()
  tab.visit("/?comb={link.encode(ill_matched)}")
  var counts_before = List<Int>()
  for (progress, round) in [(450, 0), (550, 2), (650, 10)] {
    tab.type("Progress", "{progress}")
    expect_overlay(tab, comb_of(ill_matched, round))
    expect census_of(tab) != counts_before
    counts_before = census_of(tab)
  }

  tab.type("Progress", "449")
  let_it_paint()
  canvas = on_canvas(tab)
  for cell in comb_of(ill_matched, 0).whole.filter(cell => cell.corners.size != 6) {
    expect mark_on(cell, canvas) is none
  }
}

test "a rarer shape has its own color, and its own numeral" {
  set_time_limit(240s)
  tab = open_finished()
  tab.resize(1280, 800, pixel_ratio: 4.0)
  tab.visit("/?comb={link.encode(ill_matched)}")
  tab.type("Progress", "450")
  let_it_paint()
  comb = comb_of(ill_matched, 0)
  (counts, canvas) = (neighbor_counts(comb), on_canvas(tab))
  for sides in [4, 8, 9] {
    cell = comb.whole[counts.find(sides) else panic("there's no such cell")]
    expect mark_on(cell, canvas) == navy
    expect numeral_in(cell, canvas) == sides
  }
}

test "an odd cell that the outline cuts isn't marked" {
  tab = open_finished()
  comb = first_comb()
  cut = comb.cut.filter(cell => cell.corners.size != 6 and comb.contains(cell.center))
  expect not cut.is_empty()
  for cell in cut {
    expect not [teal, plum, navy].has(on_canvas(tab).color_at(beside_numeral(cell)))
  }
}

test "without the overlay the odd cells are golden too, and are still counted" {
  tab = open_finished()
  before = census_of(tab)
  tab.click("Mark the odd cells")
  let_it_paint()
  expect census_of(tab) == before
  for cell in first_comb().whole.filter(cell => cell.corners.size != 6) {
    color = on_canvas(tab).color_at(beside_numeral(cell))
    expect color.r > color.g > color.b
  }
}

test "the meeting lines are traced only when they're asked for" {
  tab = open_finished()
  walls = first_comb().meeting_walls.filter(wall => wall.from.is_within(3500))
  middles = walls.map(wall => Point((wall.from.x + wall.to.x) / 2, (wall.from.y + wall.to.y) / 2))
  expect middles.size > 20
  tab.click("Mark the odd cells")
  let_it_paint()
  expect middles.all(at => on_canvas(tab).color_at(at).b < 180)
  tab.click("Trace the meeting lines")
  let_it_paint()
  expect middles.all(at => on_canvas(tab).color_at(at).b > 200)
}

test "the fives and the sevens have their own numerals" {
  set_time_limit(240s)
  tab = open_finished()
  tab.resize(1280, 800, pixel_ratio: 4.0)
  let_it_paint()
  canvas = on_canvas(tab)
  for cell in first_comb().whole.filter(cell => cell.corners.size is 5 | 7) {
    expect numeral_in(cell, canvas) == cell.corners.size
  }
}
