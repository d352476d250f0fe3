// The keys that work on a pin, a lever or the crown.
import test_tabs
import ./testing/hand { Hand }
import ./testing/tabs { expect_three_ways, open_finished, place_of, tilts }

with test_tabs

test "the arrow keys move a pin by a millimeter, and a lever by a degree" {
  tab = open_finished()
  tab.press_in("Start 2", "left")
  tab.press("down")
  tab.press_in("Lever of start 2", "right")
  tab.press_in("Brood nest", "up")
  expect place_of(tab, "Start 2") == (29.0, -24.0) and tilts(tab)[1] == "9°"
  expect place_of(tab, "Brood nest") == (0.0, 14.0)
}

test "Delete leaves a lever and the crown, a tilt stops at 30, and Backspace leaves the last pin" {
  tab = Hand(:mouse).tab
  for knob in ["Lever of start 2", "Brood nest"] { tab.press_in(knob, "delete") }
  expect_three_ways(tab)

  for _ in 0..6 { tab.press_in("Lever of start 3", "up") }
  expect tilts(tab) == ["-14°", "8°", "30°"]
  tab.press("down")
  expect tilts(tab) == ["-14°", "8°", "29°"]

  tab.press_in("Start 1", "backspace")
  expect tilts(tab) == ["8°", "29°"]
  for _ in 0..2 {
    tab.press("backspace")
    expect tilts(tab) == ["29°"]
  }
}
