import test_tabs { BrowserTab, TestColor, css, open_tab, wait }
import ./testing/tabs { census_of, color_at, let_it_paint, open_finished, press_at, tilts }

with test_tabs

fn scrub(tab: BrowserTab, to: Int) {
  tab.type("Progress", "{to}")
  let_it_paint()
}

fn stage_of(tab: BrowserTab) -> Text { tab.texts(css(".track .current")).join("") }

test "the comb grows, relaxes and fills by itself, and can be paused" {
  set_time_limit(120s)
  tab = open_tab("/")
  tab.set_frame_rate(5)
  wait(2s)
  tab.click("Pause")
  wait(10s)
  expect stage_of(tab) == "Grow"
  tab.click("Play")
  wait(2300ms)
  expect stage_of(tab) == "Relax"
  wait(2s)
  expect stage_of(tab) == "Fill"
  wait(3s)
  tab.click("Grow again")
  expect stage_of(tab) == "Grow" and tab.is_visible("Pause")
}

test "cells appear at the starts first, and aren't counted until the patches have met" {
  tab = open_finished()
  finished = census_of(tab)
  scrub(tab, 0)
  expect color_at(tab, -31.0, -19.0).r < 100
  scrub(tab, 120)
  for (x, y) in [(-31.0, -19.0), (30.0, -25.0), (3.0, 33.0)] { expect color_at(tab, x, y).r > 230 }
  expect color_at(tab, -45.0, 28.0).r < 100
  expect tab.texts(css(".census dd")) == ["–", "–", "–", "–"]
  scrub(tab, 650)
  expect census_of(tab) == finished
}

// The colors at each millimeter of a line that runs 14 mm to the right.
fn strip(tab: BrowserTab, x: F64, y: F64) -> List<TestColor> {
  List.filled_by(14, i => color_at(tab, x + F64(i), y))
}

test "relaxing moves the walls on a meeting line, and leaves those in a patch alone" {
  tab = open_finished()
  scrub(tab, 450)
  (on_line, in_patch) = (strip(tab, -6.0, -22.0), strip(tab, -45.0, -19.0))
  scrub(tab, 650)
  expect strip(tab, -6.0, -22.0) != on_line
  expect strip(tab, -45.0, -19.0) == in_patch
}

test "the nest is filled before the honey" {
  tab = open_finished()
  filled = (color_at(tab, 3.0, 33.0), color_at(tab, 30.0, -25.0))
  scrub(tab, 650)
  empty = (color_at(tab, 3.0, 33.0), color_at(tab, 30.0, -25.0))
  expect empty.0 != filled.0 and empty.1 != filled.1
  scrub(tab, 780)
  expect (color_at(tab, 3.0, 33.0), color_at(tab, 30.0, -25.0)) == (filled.0, empty.1)
}

test "with the pins hidden, a click on the comb adds nothing" {
  tab = open_finished()
  expect tab.is_visible("Start 1")
  tab.click("Pins")
  press_at(tab, -40.0, 22.0)
  tab.pointer_up()
  expect not tab.is_visible("Start 1") and tilts(tab).size == 3
}
