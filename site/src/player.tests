import test_tabs { BrowserTab, TestColor, css, open_tab, wait }
import ./rules/point { Point }
import ./testing/magnifier { on_canvas }
import ./testing/tabs { census_of, let_it_paint, open_finished }

with test_tabs

fn scrub(tab: BrowserTab, to: Int) {
  tab.type("Progress", "{to}")
  let_it_paint()
}

fn stage_of(tab: BrowserTab) -> Text { tab.texts(css(".track .current")).join("") }

test "the comb grows, relaxes and fills by itself, and can be paused" {
  set_time_limit(120s)
  tab = open_tab("/")
  tab.set_frame_rate(5)
  wait(2s)
  tab.click("Pause")
  wait(10s)
  expect stage_of(tab) == "Grow"
  tab.click("Play")
  wait(2300ms)
  expect stage_of(tab) == "Relax"
  wait(2s)
  expect stage_of(tab) == "Fill"
  wait(3s)
  tab.click("Grow again")
  expect stage_of(tab) == "Grow" and tab.is_visible("Pause")
}

test "cells appear at the starts first, and aren't counted until the patches have met" {
  tab = open_finished()
  finished = census_of(tab)
  scrub(tab, 0)
  expect on_canvas(tab).color_at(Point(-3100, -1900)).r < 100
  scrub(tab, 120)
  for start in [Point(-3100, -1900), Point(3000, -2500), Point(300, 3300)] {
    expect on_canvas(tab).color_at(start).r > 230
  }

  expect on_canvas(tab).color_at(Point(-4500, 2800)).r < 100
  expect tab.texts(css(".census dd")) == ["–", "–", "–", "–"]
  scrub(tab, 650)
  expect census_of(tab) == finished
}

// The colors at each millimeter of a line that runs 14 mm to the right.
fn strip(tab: BrowserTab, x: Int, y: Int) -> List<TestColor> {
  canvas = on_canvas(tab)
  List.filled_by(14, i => canvas.color_at(Point(x + 100 * i, y)))
}

test "relaxing moves the walls on a meeting line, and leaves those in a patch alone" {
  tab = open_finished()
  scrub(tab, 450)
  (on_line, in_patch) = (strip(tab, -600, -2200), strip(tab, -4500, -1900))
  scrub(tab, 650)
  expect strip(tab, -600, -2200) != on_line
  expect strip(tab, -4500, -1900) == in_patch
}

test "the nest is filled before the honey" {
  tab = open_finished()
  (canvas, in_nest, in_honey) = (on_canvas(tab), Point(300, 3300), Point(3000, -2500))
  filled = (canvas.color_at(in_nest), canvas.color_at(in_honey))
  scrub(tab, 650)
  empty = (canvas.color_at(in_nest), canvas.color_at(in_honey))
  expect empty.0 != filled.0 and empty.1 != filled.1
  scrub(tab, 780)
  expect (canvas.color_at(in_nest), canvas.color_at(in_honey)) == (filled.0, empty.1)
}
