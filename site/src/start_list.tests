import test_tabs { BrowserTab, css }
import ./testing/hand { Hand, mouse_on }
import ./testing/tabs { census_of, open_finished, place_of, tilts }

with test_tabs

test "the start that's removed is the one that was asked for, and one start makes no odd cells" {
  tab = open_finished()
  tab.click("Remove start 1")
  expect tilts(tab) == ["8°", "26°"]
  expect tab.value("Cells of start 1") == "drone"
  tab.click("Remove start 2")
  expect tilts(tab) == ["8°"] and tab.is_disabled("Remove start 1")
  expect census_of(tab) is [0, 0, _, 0]

  // The outline is about 10,900 mm², and loses some 1,200 to cut cells. A drone cell is 41 mm².
  expect 220 <= census_of(tab)[2] <= 245

  // A worker cell is 25 mm², and less is lost.
  tab.type("Cells of start 1", "Worker")
  expect 375 <= census_of(tab)[2] <= 405
}

test "patches with nearly the same tilt make fewer odd cells" {
  tab = open_finished()
  tab.click("Remove start 2")
  before = census_of(tab)[0]
  tab.type("Tilt of start 2", "-10")
  expect tilts(tab) == ["-14°", "-10°"]
  expect 0 < census_of(tab)[0] < before / 2
}

test "up to eight starts can be added, and each has room" {
  tab = open_finished()
  for _ in 0..5 { tab.click("Add a start") }
  expect Set.of(tilts(tab)).size == 8 and tab.is_disabled("Add a start")
  expect tab.count(css(".starts .warning")) == 0
}

test "a start that's dropped on another is said to have no room" {
  hand = Hand(:mouse)
  hand.drag(hand.over(30.0, -25.0), hand.over(-30.0, -19.0))
  expect hand.tab.texts(css(".starts .warning"))
    == ["Start 2 has no room for a cell. Move it away from the others."]
}

fn remarks(tab: BrowserTab) -> List<Text> { tab.texts(css(".starts small")) }

fn notes_for(numbers: [Int]) -> List<Text> {
  numbers.map(n => "Start {n} is outside the outline. Its patch shows only where it grows in.")
}

fn open_patchwork_heart() -> BrowserTab {
  tab = open_finished()
  tab.click("Patchwork")
  tab.click("Heart")
  tab
}

test "just the starts outside the outline have a note, which is no error and moves nothing" {
  tab = open_finished()
  tab.click("Patchwork")
  expect remarks(tab) == []
  tab.click("Heart")
  expect remarks(tab) == notes_for([1, 4, 6]) and census_of(tab) == [26, 22, 439, 0]
  expect tab.count(css(".starts .warning, .starts [role=alert]")) == 0
  expect place_of(tab, "Start 4") == (-42.0, 40.0)
  tab.click("Wild")
  expect remarks(tab) == notes_for([4, 6])

  tab.click("Remove start 1")
  expect remarks(tab) == notes_for([3, 5])
}

test "a note goes as its pin is dragged in, leaves the picture in place, and comes back with Undo" {
  tab = open_patchwork_heart()
  tab.resize(each(1440, 390), 800)
  picture = tab.bounding_box(css("canvas"))
  hand = mouse_on(tab)
  hand.press(hand.over(-42.0, 40.0))
  hand.move_to(hand.over(-20.0, 15.0))
  expect remarks(tab) == notes_for([1, 6]) and tab.bounding_box(css("canvas")) == picture
  hand.let_go()
  expect remarks(tab) == notes_for([1, 6]) and place_of(tab, "Start 4") == (-20.0, 15.0)
  tab.click("Undo")
  expect remarks(tab) == notes_for([1, 4, 6])
}

test "a start that's outside and has no room has only the warning" {
  tab = open_patchwork_heart()
  hand = mouse_on(tab)
  hand.drag(hand.over(42.0, 40.0), hand.over(-42.0, 40.0))
  expect remarks(tab)
    == notes_for([1, 4]) + ["Start 6 has no room for a cell. Move it away from the others."]
}

test "a start that's right on the outline has no note, on either side, until it steps out" {
  tab = open_finished()
  tab.click("Island")
  tab.click("Hexagon")
  expect place_of(tab, "Start 2") == (56.0, 0.0) and place_of(tab, "Start 5") == (-56.0, 0.0)

  // These four are half a millimeter beyond the sloping sides.
  expect remarks(tab) == notes_for([3, 4, 6, 7])
  tab.press_in("Start 2", "right")
  tab.press_in("Start 5", "left")
  expect remarks(tab) == notes_for([2, 3, 4, 5, 6, 7])
}
