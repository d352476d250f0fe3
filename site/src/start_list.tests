import test_tabs { css }
import ./helpers { census_of, open_finished, tilts }

with test_tabs

test "the start that's removed is the one that was asked for, and one start makes no odd cells" {
  tab = open_finished()
  tab.click("Remove start 1")
  expect tilts(tab) == ["8°", "26°"]
  expect tab.value("Cells of start 1") == "drone"
  tab.click("Remove start 2")
  expect tilts(tab) == ["8°"] and tab.is_disabled("Remove start 1")
  expect census_of(tab) is [0, 0, _, 0]

  // The outline is about 10,900 mm², and loses some 1,200 to cut cells. A drone cell is 41 mm².
  expect 220 <= census_of(tab)[2] <= 245

  // A worker cell is 25 mm², and less is lost.
  tab.type("Cells of start 1", "Worker")
  expect 375 <= census_of(tab)[2] <= 405
}

test "patches with nearly the same tilt make fewer odd cells" {
  tab = open_finished()
  tab.click("Remove start 2")
  before = census_of(tab)[0]
  tab.type("Tilt of start 2", "-10")
  expect tilts(tab) == ["-14°", "-10°"]
  expect 0 < census_of(tab)[0] < before / 2
}

test "up to eight starts can be added, and each has room" {
  tab = open_finished()
  for _ in 0..5 { tab.click("Add a start") }
  expect Set.of(tilts(tab)).size == 8 and tab.is_disabled("Add a start")
  expect tab.count(css(".starts .warning")) == 0
}
