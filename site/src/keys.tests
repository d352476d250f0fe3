// The keys that work on a pin, a lever or the crown.
import test_tabs
import ./testing/tabs { open_finished, place_of, tilts }

with test_tabs

test "the arrow keys move a pin by a millimeter, and a lever by a degree" {
  tab = open_finished()
  tab.press_in("Start 2", "left")
  tab.press("down")
  tab.press_in("Lever of start 2", "right")
  tab.press_in("Brood nest", "up")
  expect place_of(tab, "Start 2") == (29.0, -24.0) and tilts(tab)[1] == "9°"
  expect place_of(tab, "Brood nest") == (0.0, 14.0)
}
