// The warning that an edit has replaced a saved design that wasn't showing.
import test_tabs { BrowserTab, wait }
import ./rules/examples { Example }
import ./testing/tabs { copy_link, open_finished, open_showing, point_at_brood, tilts, warnings }

with test_tabs

// It shows a link to Three ways, while Two halves is saved.
fn open_over_own() -> BrowserTab {
  tab = open_finished()
  link = copy_link(tab)
  tab.click("Two halves")
  tab.visit(link)
  tab
}

fn outwait_warning(tab: BrowserTab) {
  expect warnings(tab) == 1
  wait(6s)
  expect warnings(tab) == 0
}

fn drag_brood(tab: BrowserTab, stops: [F64]) {
  point_at_brood(tab, 14.0)
  tab.pointer_down()
  for stop in stops { point_at_brood(tab, stop) }
  tab.pointer_up()
}

test "the warning comes again after a letter was typed and deleted" {
  set_time_limit(120s)
  tab = open_over_own()
  tab.type("Small print", "a")
  tab.press("backspace")
  outwait_warning(tab)
  tab.press("b")
  expect warnings(tab) == 1
  tab.click("Undo")
  tab.click("Undo")
  expect tilts(tab) == ["-10°", "10°"]
  tab.visit("/")
  expect tilts(tab) == ["-10°", "10°"]
}

test "the warning comes again after a slider was dragged away and back" {
  set_time_limit(120s)
  tab = open_over_own()
  drag_brood(tab, [50.0, 14.0])
  expect tab.value("Brood") == "14"
  outwait_warning(tab)
  drag_brood(tab, [50.0])
  expect warnings(tab) == 1
}

test "the warning comes again when Redo makes the edit again" {
  set_time_limit(120s)
  tab = open_over_own()
  tab.click("Heart")
  tab.click("Undo")
  outwait_warning(tab)
  tab.click("Redo")
  expect warnings(tab) == 1
}

test "a gesture that passes through the saved design still warns as it replaces it" {
  set_time_limit(120s)
  tab = open_finished()
  link = copy_link(tab)
  tab.type("Name", "O")
  tab.visit(link)
  tab.type("Name", "Oak")
  expect warnings(tab) == 1
}

test "there's no second copy of the warning, but one that was dismissed comes again" {
  set_time_limit(120s)
  tab = open_over_own()
  drag_brood(tab, [50.0, 14.0, 5.0, 14.0, 30.0])
  tab.click("Undo")
  tab.click("Heart")
  expect warnings(tab) == 1
  tab.click("Undo")
  tab.click("Dismiss")
  expect warnings(tab) == 0
  tab.click("Heart")
  expect warnings(tab) == 1
}

test "someone who has saved nothing isn't warned, however often they go back to the link's design" {
  set_time_limit(120s)
  tab = open_showing(Example.hanging.design())
  tab.type("Small print", "a")
  tab.press("backspace")
  tab.press("b")
  tab.click("Undo")
  tab.click("Redo")
  expect tab.value("Small print") == "b" and warnings(tab) == 0
}
