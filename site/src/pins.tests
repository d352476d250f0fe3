import test_tabs { BrowserTab, css }
import ./rules/point { Point }
import ./testing/magnifier { on_canvas }
import ./testing/tabs {
  census_of, let_it_paint, open_finished, pixel_of, place_of, point_at, press_at, tilts,
}

with test_tabs

fn click_at(tab: BrowserTab, x: F64, y: F64) {
  press_at(tab, x, y)
  tab.pointer_up()
}

test "a click on the comb starts a patch there, and one beside the comb doesn't" {
  tab = open_finished()
  before = census_of(tab)
  click_at(tab, -60.0, -60.0)
  expect tilts(tab).size == 3
  click_at(tab, -40.0, 22.0)
  expect place_of(tab, "Start 4") == (-40.0, 22.0)
  expect census_of(tab) != before

  // The second half of a double click lands on the new pin.
  click_at(tab, -40.0, 22.0)
  expect tilts(tab).size == 4
}

test "a press that slides off the comb adds no start, and nor does a click with the pins hidden" {
  tab = open_finished()
  press_at(tab, -40.0, 22.0)
  point_at(tab, -60.0, -60.0)
  tab.pointer_up()
  expect tilts(tab).size == 3
  tab.press_in("Pins", "space")
  click_at(tab, -40.0, 22.0)
  expect tilts(tab).size == 3 and not tab.is_visible("Start 1")
}

test "a ninth start is refused, with the reason" {
  tab = open_finished()
  for _ in 0..5 { tab.click("Add a start") }
  click_at(tab, 15.0, -15.0)
  expect tilts(tab).size == 8
  expect tab.is_visible("A comb can have 8 starts. Remove one to add another.")
}

test "a pin follows a drag, stops at the frame, and goes back in one step" {
  tab = open_finished()
  before = census_of(tab)
  press_at(tab, -30.0, -19.0)
  point_at(tab, -10.0, 5.0)
  expect place_of(tab, "Start 1") == (-11.0, 5.0) and census_of(tab) != before
  point_at(tab, -100.0, 5.0)
  tab.pointer_up()
  point_at(tab, -64.0, 6.0)
  expect place_of(tab, "Start 1") == (-65.0, 5.0) and tilts(tab).size == 3
  tab.click("Undo")
  expect place_of(tab, "Start 1") == (-31.0, -19.0) and census_of(tab) == before
}

test "a lever that's taken by its middle points at the pointer, as far as 30 degrees" {
  tab = open_finished()
  tab.hover("Lever of start 3")
  tab.pointer_down()
  point_at(tab, 3.0 - 18.2, 33.0 - 50.0)
  expect tilts(tab) == ["-14°", "8°", "-20°"]
  expect place_of(tab, "Lever of start 3") == (0.0, 24.0)
  point_at(tab, 50.0, 33.0)
  tab.pointer_up()
  expect tilts(tab) == ["-14°", "8°", "30°"]
}

test "the brood follows the nest's pin" {
  tab = open_finished()
  press_at(tab, 0.0, 15.0)
  point_at(tab, -31.0, -15.0)
  tab.pointer_up()
  let_it_paint()
  expect on_canvas(tab).color_at(Point(-3100, -1900)).g < 130

  // Where the nest was, the cells look just as they would in a comb of nothing but honey.
  left_behind = on_canvas(tab).color_at(Point(300, 3300))
  tab.type("Brood", "0")
  tab.type("Pollen", "0")
  let_it_paint()
  expect on_canvas(tab).color_at(Point(300, 3300)) == left_behind
}

test "Escape puts a dragged pin back, and it stays there" {
  tab = open_finished()
  press_at(tab, -31.0, -19.0)
  point_at(tab, -10.0, 5.0)
  tab.press("escape")
  point_at(tab, -15.0, 0.0)
  tab.pointer_up()
  expect place_of(tab, "Start 1") == (-31.0, -19.0) and tab.is_disabled("Undo")
}

test "a touch that's interrupted leaves nothing changed" {
  tab = open_finished()
  (x, y) = pixel_of(tab, 30.0, -25.0)
  tab.finger_down(css(".easel"), x, y)
  tab.finger_move(css(".easel"), x, y + 80.0)
  expect place_of(tab, "Start 2") != (30.0, -25.0)
  tab.cancel_touch()
  expect place_of(tab, "Start 2") == (30.0, -25.0) and tab.is_disabled("Undo")
}

test "deleting a pin in the middle of its drag doesn't drag the next one" {
  tab = open_finished()
  press_at(tab, 30.0, -25.0)
  tab.press("delete")
  point_at(tab, 20.0, 0.0)
  tab.pointer_up()
  expect tilts(tab) == ["-14°", "26°"] and place_of(tab, "Start 2") == (3.0, 33.0)
}

test "the arrow keys move a pin by a millimeter, and a lever by a degree" {
  tab = open_finished()
  tab.press_in("Start 2", "left")
  tab.press("down")
  tab.press_in("Lever of start 2", "right")
  tab.press_in("Brood nest", "up")
  expect place_of(tab, "Start 2") == (29.0, -24.0) and tilts(tab)[1] == "9°"
  expect place_of(tab, "Brood nest") == (0.0, 14.0)
}

test "a start that's dropped on another is said to have no room" {
  tab = open_finished()
  press_at(tab, 30.0, -25.0)
  point_at(tab, -30.0, -19.0)
  tab.pointer_up()
  expect tab.texts(css(".starts .warning"))
    == ["Start 2 has no room for a cell. Move it away from the others."]
}

test "a pin that was deleted in the middle of its drag isn't still held when Undo brings it back" {
  tab = open_finished()
  press_at(tab, 3.0, 33.0)
  tab.press("delete")
  tab.pointer_up()
  tab.click("Undo")
  point_at(tab, 5.0, 33.0)
  expect place_of(tab, "Start 3") == (3.0, 33.0)
}

test "a pin that's held through Undo doesn't move the comb that comes back, or cost the way forward" {
  tab = open_finished()
  tab.click("Hanging")
  press_at(tab, -44.0, -50.0)
  point_at(tab, -10.0, 5.0)
  tab.press("ctrl+z")
  tab.press("ctrl+z")
  point_at(tab, -11.0, 5.0)
  tab.pointer_up()
  expect place_of(tab, "Start 1") == (-31.0, -19.0)
  tab.click("Redo")
  expect tilts(tab) == ["12°", "-8°", "20°"]
}

test "once a key has replaced the design, no handle that was being held changes it" {
  set_time_limit(120s)
  key = each("ctrl+z", "ctrl+shift+z")
  tab = open_finished()
  for example in ["Hanging", "Three ways", "Hanging"] { tab.click(example) }
  tab.click("Undo")
  for handle in ["Start 1", "Lever of start 1", "Brood nest"] {
    tab.hover(handle)
    tab.pointer_down()
    tab.press(key)
    expect tilts(tab) == ["12°", "-8°", "20°"]
    design = tab.stored(:local, "design")
    point_at(tab, 20.0, 20.0)
    tab.pointer_up()
    expect tab.stored(:local, "design") == design
    tab.click(if key == "ctrl+z" { "Redo" } else { "Undo" })
  }
}
