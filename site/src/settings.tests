import test_tabs { BrowserTab, css }
import ./rules/point { Point }
import ./testing/hand { Hand }
import ./testing/magnifier { on_canvas }
import ./testing/tabs { census_of, let_it_paint, open_finished, pressed_in }

with test_tabs

fn is_comb_at(tab: BrowserTab, x: Int, y: Int) -> Bool {
  let_it_paint()

  // A wall could lie across one of these places, but not both.
  [Point(x, y), Point(x + 150, y + 100)].any(at => on_canvas(tab).color_at(at).r > 190)
}

test "the comb is cut to the outline that's chosen" {
  tab = open_finished()
  expect is_comb_at(tab, -400, -5700) and not is_comb_at(tab, -4200, -5000)
  tab.click("Heart")
  expect not is_comb_at(tab, -400, -5700) and is_comb_at(tab, -4200, -5000)
  expect tab.texts(css(".outlines [aria-pressed=true]")) == ["Heart"]
}

test "the sizes read in millimeters, and larger cells are fewer" {
  tab = open_finished()
  var cells = census_of(tab).sum()
  for (slider, amount) in [("Worker", "600"), ("Drone", "950"), ("Minimum", "85")] {
    tab.type(slider, amount)
    expect census_of(tab).sum() < cells
    cells = census_of(tab).sum()
  }

  readings =
    ["Worker", "Drone", "Minimum"].map(slider => tab.attribute(slider, "aria-valuetext") else "")
  expect readings == ["6.0 mm", "9.5 mm", "5.1 mm"]
}

test "every slider can go to both of its ends" {
  tab = open_finished()
  sliders = ["Worker", "Drone", "Minimum", "Brood", "Pollen"]
  for slider in sliders { tab.press_in(slider, "home") }
  expect sliders.map(slider => tab.attribute(slider, "aria-valuetext") else "")
    == ["4.0 mm", "6.5 mm", "2.4 mm", "0%", "0%"]
  for slider in sliders { tab.press_in(slider, "end") }
  expect sliders.map(slider => tab.attribute(slider, "aria-valuetext") else "")
    == ["6.5 mm", "10.0 mm", "5.5 mm", "60%", "40%"]
}

test "a cell in the nest is dark with brood, orange with pollen and golden with honey" {
  tab = open_finished()
  var greens = List<Int>()
  for (brood, pollen) in [("60", "0"), ("0", "40"), ("0", "0")] {
    tab.type("Brood", brood)
    tab.type("Pollen", pollen)
    let_it_paint()
    color = on_canvas(tab).color_at(Point(300, 3300))
    expect (color.r < 170) == (brood == "60")
    greens.push(color.g)
  }

  expect greens[0] < greens[1] < greens[2]
  tab.click("Heather")
  let_it_paint()
  expect on_canvas(tab).color_at(Point(300, 3300)).g < greens[2] - 20
}

test "Undo and Redo go a step at a time, and a choice that's made twice is one step" {
  tab = open_finished()
  expect tab.is_disabled("Undo") and tab.is_disabled("Redo")
  tab.click("Heart")
  tab.click("Jar")
  tab.click("Jar")
  tab.click("Undo")
  expect tab.attribute("Heart", "aria-pressed") == "true"
  tab.press("ctrl+z")
  expect tab.attribute("Hexagon", "aria-pressed") == "true" and tab.is_disabled("Undo")
  tab.press("ctrl+shift+z")
  tab.click("Redo")
  expect tab.attribute("Jar", "aria-pressed") == "true" and tab.is_disabled("Redo")
}

fn choices_in(tab: BrowserTab) -> List<Text> {
  ["Honey", "Backdrop", "Style of the marks", "Format", "Paper size"].flat_map(
    row => pressed_in(tab, row)
  )
}

test "each row of choices has just its own button pressed, through an example and Undo" {
  tab = Hand(:mouse).tab
  for choice in ["Acacia", "Paper", "Gold", "Lid format", "US Letter"] { tab.click(choice) }
  expect choices_in(tab) == ["Acacia", "Paper", "Gold", "Lid", "US Letter"]
  tab.click("Two halves")
  expect choices_in(tab) == ["Heather", "Paper", "Gold", "Lid", "US Letter"]
  tab.click("Undo")
  expect choices_in(tab) == ["Acacia", "Paper", "Gold", "Lid", "US Letter"]
  for _ in 0..5 { tab.click("Undo") }
  expect choices_in(tab) == ["Clover", "Dark", "Numbered", "Picture"] and tab.is_disabled("Undo")
}

test "each drag of a slider is one step" {
  tab = open_finished()
  var widths = List<Text>()
  for stops in [[30.0, 20.0], [90.0, 110.0]] {
    widths.push(tab.value("Worker"))
    tab.point_at("Worker", stops[0], 8.0)
    tab.pointer_down()
    tab.point_at("Worker", stops[1], 8.0)
    tab.pointer_up()
  }

  for width in reverse widths {
    expect tab.value("Worker") != width
    tab.click("Undo")
    expect tab.value("Worker") == width
  }
}
