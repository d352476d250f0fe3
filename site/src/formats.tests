// Jar and lid labels, as the page shows them.
import test_tabs { css, role }
import ./helpers { census_of, let_it_paint, lines_on, open_finished, open_showing }
import ./rules/design { Design }
import ./rules/helpers as samples { fully_worded }

with test_tabs

const too_much = "This doesn't all fit. Try a larger label, or fewer words."

test "a label shows its bleed and its cut line, and no format changes a total" {
  tab = open_finished()
  expect tab.attribute("Picture format", "aria-pressed") == "true"
  for (format, width, height) in [("Jar format", 90.0, 60.0), ("Lid format", 60.0, 60.0)] {
    tab.click(format)
    let_it_paint()
    expect census_of(tab) == [14, 12, 317, 1]
    (whole, cut) = (tab.bounding_box(css("canvas")), tab.bounding_box(css(".cut-line")))
    mm = whole.width / (width + 4.0)
    expect (whole.height / mm).is_near(height + 4.0, 0.1)
    expect (cut.width / mm).is_near(width, 0.1) and (cut.height / mm).is_near(height, 0.1)
    expect ((cut.x - whole.x) / mm).is_near(2.0, 0.1) and ((cut.y - whole.y) / mm).is_near(2.0, 0.1)
  }

  tab.click("Picture format")
  expect tab.count(css(".cut-line")) == 0
  tab.click("Undo")
  expect tab.attribute("Lid format", "aria-pressed") == "true" and tab.count(css(".cut-line")) == 1
}

test "a lid has just the name and the small print, and the rest is back on the jar" {
  tab = open_showing(fully_worded())
  tab.click("Lid format")
  expect lines_on(tab).join(" ") == "Hollow Oak Honey Raw wildflower honey"
  tab.click("Jar format")
  expect lines_on(tab).join(" ")
    == "Hollow Oak Honey Raw wildflower honey 340 g (12 oz) "
      + "Hollow Oak Farm, 12 Mill Lane, Ludlow SY8 1AB Lot 27A, best before June 2029"
}

test "a label that doesn't fit says so, and shows its comb and pins with no lettering" {
  tab = open_showing(Design { ..fully_worded(), jar_width: 40, jar_height: 40 })
  expect tab.is_visible(role(:alert, too_much)) and tab.is_disabled("Save picture")
  expect lines_on(tab) == [] and tab.is_visible("Start 1") and census_of(tab) == [14, 12, 317, 1]
  tab.click(each("Lid format", "Picture format"))
  expect not tab.is_visible(too_much) and tab.is_enabled("Save picture")
}
