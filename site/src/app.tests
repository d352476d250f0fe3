import test_tabs { css }
import ./rules/point { Point }
import ./testing/magnifier { on_canvas }
import ./testing/tabs { census_of, let_it_paint, open_finished, tilts }

with test_tabs

test "the page shows a bright comb on a dark ground" {
  tab = open_finished()
  expect on_canvas(tab).color_at(Point(-3100, -1900)).r > 230
  expect on_canvas(tab).color_at(Point(-7200, -7200)).r < 50
}

test "an example replaces the comb, keeps the label, and can be undone" {
  tab = open_finished()
  tab.type("Name", "Oak")
  tab.type("Progress", "0")
  tab.click("Two halves")
  expect tilts(tab) == ["-10°", "10°"] and tab.attribute("Heart", "aria-pressed") == "true"
  expect tab.value("Name") == "Oak" and tab.value("Progress") == "1000"
  tab.click("Undo")
  expect tilts(tab) == ["-14°", "8°", "26°"] and tab.value("Name") == "Oak"
}

test "each surprise is different" {
  tab = open_finished()
  tab.click("Surprise")
  first = tilts(tab)
  tab.click("Surprise")
  expect tilts(tab) != first
}

test "an island has as many fives as sevens, as Euler's formula says it must" {
  tab = open_finished()
  tab.click("Island")
  [fives, sevens, _, 0] = census_of(tab) else panic("the island has a rarer shape")
  expect fives == sevens and fives > 10
}

test "on a phone nothing spills sideways, and the picture stays in sight of the last control" {
  tab = open_finished()
  tab.resize(360, 740)
  tab.click("Paper")
  expect not tab.overflows_horizontally(css("html"))
  picture = tab.bounding_box(css("canvas"))
  expect picture.y >= 0.0 and picture.width > 280.0
  expect not picture.overlaps(tab.bounding_box("Paper"))
}

test "on a small phone that's held sideways, the pins don't bury the picture" {
  tab = open_finished()
  tab.resize(667, 331)
  expect tab.bounding_box(css("canvas")).width > 200.0
  expect not tab.bounding_box("Start 3").overlaps(tab.bounding_box("Brood nest"))
}

test "in a window of any shape, the picture is large enough to work on, and nothing spills" {
  set_time_limit(120s)
  tab = open_finished()
  for width in [320, 568, 671, 672, 1087, 1088] {
    for height in [320, 480, 481, 800] {
      tab.resize(width, height)
      expect 0.45 * F64(min(width, height)) < tab.bounding_box(css("canvas")).width < F64(height)
      expect not tab.overflows_horizontally(css("html"))
    }
  }
}

test "the picture stays sharp when its window moves to a sharper screen" {
  tab = open_finished()
  expect tab.attribute(css("canvas"), "width") == "632"
  tab.resize(1280, 800, pixel_ratio: 2.0)
  let_it_paint()
  expect tab.attribute(css("canvas"), "width") == "1264"
}

test "the canvas has a pixel for each of the screen's, however the window and the screen change" {
  set_time_limit(120s)
  tab = open_finished()
  for (width, ratio) in [
    (1280, 1.5), (1280, 3.0), (1280, 1.0), (900, 1.0), (360, 2.0), (360, 3.0),
  ] {
    tab.resize(width, 800, pixel_ratio: ratio)
    let_it_paint()
    pixels = tab.attribute(css("canvas"), "width")?.to_float() else panic("it has no width")
    expect (pixels / ratio - tab.bounding_box(css("canvas")).width).abs() < 1.0
  }
}

const document: [u8] = embed "../index.html"

test "the document asks for nothing at the top of the host, so the site works in any folder" {
  expect document.contains(`href="`) and not document.contains(`="/`)
}

test "aimless use breaks nothing" {
  set_time_limit(120s)
  open_finished().run_random_steps(60)
}
