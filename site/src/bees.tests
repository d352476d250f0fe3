import test_tabs { BrowserTab, css, role }
import ./rules/point { Point }
import ./testing/magnifier { on_canvas }
import ./testing/tabs { census_of, let_it_paint, open_finished, tilts }

// These can't fit the walls together if there are just four starts.
data ClumsyBees {}

ClumsyBees is Bees {
  fn build(self, plan: Plan, outline: Outline, round: Size) -> Built? {
    if plan.starts.size == 4 { none } else { builder.build(plan, outline, round) }
  }
}

with test_tabs, Bees = ClumsyBees {}

const apology = "This comb's walls don't fit together. Move a start a little, or undo."

fn expect_comb(tab: BrowserTab) {
  let_it_paint()
  expect not tab.is_visible(apology) and tab.is_enabled("Save picture")
  expect on_canvas(tab).color_at(Point(-3100, -1900)).r > 230
  expect census_of(tab).sum() > 300
}

fn expect_no_comb(tab: BrowserTab) {
  let_it_paint()
  expect tab.is_visible(role(:alert, apology)) and tab.is_disabled("Save picture")
  expect on_canvas(tab).color_at(Point(-3100, -1900)).r < 100
  expect tab.texts(css(".census dd")) == ["–", "–", "–", "–"]
  expect tilts(tab).size == 4 and tab.count(css(".starts .warning")) == 0
}

test "a comb that fails its check is wiped and explained, and Undo brings the last one back" {
  tab = open_finished()
  expect_comb(tab)
  tab.click("Add a start")
  expect_no_comb(tab)
  tab.click("Undo")
  expect_comb(tab)
}

test "a saved design that fails its check still opens, and can be mended" {
  tab = open_finished()
  tab.type("Name", "Oak")
  tab.click("Add a start")
  tab.reload()
  expect_no_comb(tab)
  expect tab.value("Name") == "Oak"
  tab.press_in("Start 4", "delete")
  expect_comb(tab)
}

test "a comb that fails its check stops a label's picture and its sheet" {
  tab = open_finished()
  tab.click("Jar format")
  expect tab.is_enabled("Save picture") and tab.is_enabled("Save sheet")
  tab.click("Add a start")
  expect tab.is_visible(apology)
    and tab.is_disabled("Save picture")
    and tab.is_disabled("Save sheet")
}
