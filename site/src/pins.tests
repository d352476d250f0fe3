import test_tabs { css }
import ./rules/point { Point }
import ./testing/hand { Hand, mouse_on }
import ./testing/magnifier { on_canvas }
import ./testing/tabs { census_of, let_it_paint, open_finished, place_of, tilts }

with test_tabs

test "a click on the comb starts a patch there, and one beside the comb doesn't" {
  hand = Hand(:mouse)
  before = census_of(hand.tab)
  hand.click(hand.over(-60.0, -60.0))
  expect tilts(hand.tab).size == 3
  hand.click(hand.over(-40.0, 22.0))
  expect place_of(hand.tab, "Start 4") == (-40.0, 22.0)
  expect census_of(hand.tab) != before

  // The second half of a double click lands on the new pin.
  hand.click(hand.over(-40.0, 22.0))
  expect tilts(hand.tab).size == 4
}

test "a press that slides off the comb adds no start, and nor does a click with the pins hidden" {
  hand = Hand(:mouse)
  hand.drag(hand.over(-40.0, 22.0), hand.over(-60.0, -60.0))
  expect tilts(hand.tab).size == 3
  hand.tab.press_in("Pins", "space")
  hand.click(hand.over(-40.0, 22.0))
  expect tilts(hand.tab).size == 3 and not hand.tab.is_visible("Start 1")
}

test "a ninth start is refused, with the reason" {
  hand = Hand(:mouse)
  for _ in 0..5 { hand.tab.click("Add a start") }
  hand.click(hand.over(15.0, -15.0))
  expect tilts(hand.tab).size == 8
  expect hand.tab.is_visible("A comb can have 8 starts. Remove one to add another.")
}

test "a pin follows a drag, stops at the frame, and goes back in one step" {
  hand = Hand(:mouse)
  before = census_of(hand.tab)
  hand.press(hand.over(-30.0, -19.0))
  hand.move_to(hand.over(-10.0, 5.0))
  expect place_of(hand.tab, "Start 1") == (-11.0, 5.0) and census_of(hand.tab) != before
  hand.move_to(hand.over(-100.0, 5.0))
  hand.let_go()
  hand.move_to(hand.over(-64.0, 6.0))
  expect place_of(hand.tab, "Start 1") == (-65.0, 5.0) and tilts(hand.tab).size == 3
  hand.tab.click("Undo")
  expect place_of(hand.tab, "Start 1") == (-31.0, -19.0) and census_of(hand.tab) == before
}

test "a lever that's taken by its middle points at the pointer, as far as 30 degrees" {
  hand = mouse_on(open_finished())
  hand.press(hand.middle_of("Lever of start 3"))
  hand.move_to(hand.over(3.0 - 18.2, 33.0 - 50.0))
  expect tilts(hand.tab) == ["-14°", "8°", "-20°"]
  expect place_of(hand.tab, "Lever of start 3") == (0.0, 24.0)
  hand.move_to(hand.over(50.0, 33.0))
  hand.let_go()
  expect tilts(hand.tab) == ["-14°", "8°", "30°"]
}

test "the brood follows the nest's pin" {
  hand = Hand(:mouse)
  hand.drag(hand.over(0.0, 15.0), hand.over(-31.0, -15.0))
  let_it_paint()
  expect on_canvas(hand.tab).color_at(Point(-3100, -1900)).g < 130

  // Where the nest was, the cells look just as they would in a comb of nothing but honey.
  left_behind = on_canvas(hand.tab).color_at(Point(300, 3300))
  hand.tab.type("Brood", "0")
  hand.tab.type("Pollen", "0")
  let_it_paint()
  expect on_canvas(hand.tab).color_at(Point(300, 3300)) == left_behind
}

test "Escape puts a dragged pin back, and it stays there" {
  hand = Hand(:mouse)
  hand.press(hand.over(-31.0, -19.0))
  hand.move_to(hand.over(-10.0, 5.0))
  hand.tab.press("escape")
  hand.move_to(hand.over(-15.0, 0.0))
  hand.let_go()
  expect place_of(hand.tab, "Start 1") == (-31.0, -19.0) and hand.tab.is_disabled("Undo")
}

test "a touch that's interrupted leaves nothing changed" {
  hand = Hand(:finger)
  pin = hand.over(30.0, -25.0)
  hand.press(pin)
  hand.move_to(pin.plus(0.0, 80.0))
  expect place_of(hand.tab, "Start 2") != (30.0, -25.0)
  hand.tab.cancel_touch()
  expect place_of(hand.tab, "Start 2") == (30.0, -25.0) and hand.tab.is_disabled("Undo")
}

test "deleting a pin in the middle of its drag doesn't drag the next one" {
  hand = Hand(:mouse)
  hand.press(hand.over(30.0, -25.0))
  hand.tab.press("delete")
  hand.move_to(hand.over(20.0, 0.0))
  hand.let_go()
  expect tilts(hand.tab) == ["-14°", "26°"] and place_of(hand.tab, "Start 2") == (3.0, 33.0)
}

test "the arrow keys move a pin by a millimeter, and a lever by a degree" {
  tab = open_finished()
  tab.press_in("Start 2", "left")
  tab.press("down")
  tab.press_in("Lever of start 2", "right")
  tab.press_in("Brood nest", "up")
  expect place_of(tab, "Start 2") == (29.0, -24.0) and tilts(tab)[1] == "9°"
  expect place_of(tab, "Brood nest") == (0.0, 14.0)
}

test "a start that's dropped on another is said to have no room" {
  hand = Hand(:mouse)
  hand.drag(hand.over(30.0, -25.0), hand.over(-30.0, -19.0))
  expect hand.tab.texts(css(".starts .warning"))
    == ["Start 2 has no room for a cell. Move it away from the others."]
}

test "a pin that was deleted in the middle of its drag isn't still held when Undo brings it back" {
  hand = Hand(:mouse)
  hand.press(hand.over(3.0, 33.0))
  hand.tab.press("delete")
  hand.let_go()
  hand.tab.click("Undo")
  hand.move_to(hand.over(5.0, 33.0))
  expect place_of(hand.tab, "Start 3") == (3.0, 33.0)
}

test "a pin that's held through Undo doesn't move the comb that comes back, or cost the way forward" {
  hand = Hand(:mouse)
  hand.tab.click("Hanging")
  hand.press(hand.over(-44.0, -50.0))
  hand.move_to(hand.over(-10.0, 5.0))
  hand.tab.press("ctrl+z")
  hand.tab.press("ctrl+z")
  hand.move_to(hand.over(-11.0, 5.0))
  hand.let_go()
  expect place_of(hand.tab, "Start 1") == (-31.0, -19.0)
  hand.tab.click("Redo")
  expect tilts(hand.tab) == ["12°", "-8°", "20°"]
}

test "once a key has replaced the design, no handle that was being held changes it" {
  set_time_limit(120s)
  key = each("ctrl+z", "ctrl+shift+z")
  hand = Hand(:mouse)
  for example in ["Hanging", "Three ways", "Hanging"] { hand.tab.click(example) }
  hand.tab.click("Undo")
  for handle in ["Start 1", "Lever of start 1", "Brood nest"] {
    hand.press(hand.middle_of(handle))
    hand.tab.press(key)
    expect tilts(hand.tab) == ["12°", "-8°", "20°"]
    design = hand.tab.stored(:local, "design")
    hand.move_to(hand.over(20.0, 20.0))
    hand.let_go()
    expect hand.tab.stored(:local, "design") == design
    hand.tab.click(if key == "ctrl+z" { "Redo" } else { "Undo" })
  }
}
