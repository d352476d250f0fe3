// Jar and lid labels, as the page shows them.
import test_tabs { BrowserTab, css, role, wait }
import ./rules/design { Design }
import ./rules/helpers { fully_worded }
import ./testing/hand { Hand }
import ./testing/tabs { census_of, enter, let_it_paint, lines_on, open_finished, open_showing }

with test_tabs

const too_much = "This doesn't all fit. Try a larger label, or fewer words."

fn can_save(tab: BrowserTab) -> (Bool, Bool) {
  (tab.is_enabled("Save picture"), tab.is_enabled("Save sheet"))
}

fn expect_too_much(tab: BrowserTab) {
  expect tab.is_visible(role(:alert, too_much)) and can_save(tab) == (false, false)
  expect tab.count(css(".cut-line")) == 1 and lines_on(tab) == []
}

test "a label shows its bleed and its cut line, and no format changes a total" {
  tab = open_finished()
  expect tab.attribute("Picture format", "aria-pressed") == "true"
  for (format, width, height) in [("Jar format", 90.0, 60.0), ("Lid format", 60.0, 60.0)] {
    tab.click(format)
    let_it_paint()
    expect census_of(tab) == [14, 12, 317, 1]
    (whole, cut) = (tab.bounding_box(css("canvas")), tab.bounding_box(css(".cut-line")))
    mm = whole.width / (width + 4.0)
    expect (whole.height / mm).is_near(height + 4.0, 0.1)
    expect (cut.width / mm).is_near(width, 0.1) and (cut.height / mm).is_near(height, 0.1)
    expect ((cut.x - whole.x) / mm).is_near(2.0, 0.1) and ((cut.y - whole.y) / mm).is_near(2.0, 0.1)
  }

  tab.click("Picture format")
  expect tab.count(css(".cut-line")) == 0
  tab.click("Undo")
  expect tab.attribute("Lid format", "aria-pressed") == "true" and tab.count(css(".cut-line")) == 1
}

test "a lid has just the name and the small print, and the rest is back on the jar" {
  tab = open_showing(fully_worded())
  tab.click("Lid format")
  expect lines_on(tab).join(" ") == "Hollow Oak Honey Raw wildflower honey"
  tab.click("Jar format")
  expect lines_on(tab).join(" ")
    == "Hollow Oak Honey Raw wildflower honey 340 g (12 oz) "
      + "Hollow Oak Farm, 12 Mill Lane, Ludlow SY8 1AB Lot 27A, best before June 2029"
}

test "a label that doesn't fit says so, and shows its comb and pins with no lettering" {
  tab = open_showing(Design { ..fully_worded(), jar_width: 40, jar_height: 40 })
  expect_too_much(tab)
  expect tab.is_visible("Start 1") and census_of(tab) == [14, 12, 317, 1]
  tab.click(each("Lid format", "Picture format"))
  expect not tab.is_visible(too_much) and tab.is_enabled("Save picture")
}

test "a lid whose name doesn't fit is refused again after a visit to Picture, until that's undone" {
  tab = Hand(:mouse).tab
  tab.click("Lid format")
  tab.paste("Name", "M".repeat(30))
  expect_too_much(tab)
  tab.click("Picture format")
  expect not tab.is_visible(too_much) and tab.count(css(".cut-line")) == 0
  expect can_save(tab) == (true, false)
  tab.click("Undo")
  expect_too_much(tab)
  tab.click("Undo")
  expect tab.value("Name") == "" and not tab.is_visible(too_much) and can_save(tab) == (true, true)
}

test "with the pins off, the page says what won't be saved, and a sheet says where to cut" {
  tab = Hand(:mouse).tab
  tab.click("Pins")
  expect tab.texts(css(".caption")) == ["This is the picture as it will be saved."]
  (at_ticks, at_rings) = ("Cut in line with the gray ticks.", "Cut just inside each gray ring.")
  for (format, is_jar) in [("Jar format", true), ("Lid format", false)] {
    tab.click(format)
    expect tab.texts(css(".caption")) == ["The dashed line shows the cut, and isn't saved."]
    expect tab.is_visible(at_ticks) == is_jar and tab.is_visible(at_rings) != is_jar
  }
}

fn fields_of(tab: BrowserTab) -> List<Text> {
  ["Width", "Height", "Name", "Small print", "Weight", "Producer", "Batch"].map(it => tab.value(it))
}

test "each field is printed, kept and undone as one step" {
  set_time_limit(120s)
  tab = open_finished()
  tab.click("Jar format")
  expect fields_of(tab) == ["90", "60", "", "", "", "", ""]
  for (field, text) in [
    ("Width", "60"), ("Height", " 80 "), ("Weight", "250"), ("Producer", "a.  McBee"),
    ("Batch", "7b"),
  ] {
    enter(tab, field, text)
  }

  expect lines_on(tab) == ["250 g (8.8 oz)", "a.  McBee", "7b"]
  expect fields_of(open_finished()) == ["60", "80", "", "", "250", "a.  McBee", "7b"]
  for _ in 0..4 { tab.click("Undo") }
  expect fields_of(tab) == ["60", "60", "", "", "", "", ""]
}

test "each field stops at its limit, and all that they hold is printed and kept" {
  set_time_limit(120s)
  tab = Hand(:mouse).tab
  tab.click("Jar format")
  for measure in ["Width", "Height"] { enter(tab, measure, "150") }
  for field in ["Name", "Small print", "Producer", "Batch"] { tab.paste(field, "wax ".repeat(40)) }
  (sixty, hundred_and_twenty) = ("wax ".repeat(15), "wax ".repeat(30))
  for is_reloaded in [false, true] {
    if is_reloaded { tab.reload() }
    expect fields_of(tab) == ["150", "150", sixty, sixty, "", hundred_and_twenty, sixty]
    expect lines_on(tab).join(" ") == "wax ".repeat(75).trim() and tab.is_enabled("Save sheet")
  }
}

test "a lid and a jar label each keep their own size" {
  tab = open_showing(fully_worded())
  tab.click("Lid format")
  expect tab.value("Diameter") == "60" and not tab.is_visible("Weight")
  enter(tab, "Diameter", "150")
  tab.click("Jar format")
  expect fields_of(tab)[..2] == ["90", "60"] and tab.value("Weight") == "340"
  tab.click("Lid format")
  expect tab.value("Diameter") == "150"
}

test "a weight is printed in grams and ounces, until it's blanked" {
  set_time_limit(120s)
  tab = open_finished()
  tab.click("Jar format")
  for (grams, printed) in [
    ("50", "50 g (1.8 oz)"), ("454", "454 g (16 oz)"), ("1001", "1001 g (35.3 oz)"), ("", ""),
  ] {
    enter(tab, "Weight", grams)
    expect lines_on(tab).join(" ") == printed
  }
}

test "a weight is on one line, or on two with a unit on each" {
  set_time_limit(120s)
  tab = open_finished()
  tab.click("Jar format")
  tab.type("Name", "Oak Honey")
  for (field, number) in [("Width", "50"), ("Height", "40"), ("Weight", "340")] {
    enter(tab, field, number)
  }

  lines = lines_on(tab).join("|")
  expect lines.ends_with("Honey|340 g (12 oz)") or lines.ends_with("Honey|340 g|(12 oz)")
  expect can_save(tab) == (true, true)
  for (field, number) in [("Width", "90"), ("Height", "60"), ("Weight", "1361")] {
    enter(tab, field, number)
  }

  expect lines_on(tab).join("|").ends_with("Honey|1361 g|(48 oz)")
}

test "a weight or a measure that's out of range is refused with the range, and is no edit" {
  set_time_limit(120s)
  tab = open_showing(fully_worded())
  before = fields_of(tab)
  (grams, millimeters) = ("whole grams, from 10 to 5000", "whole millimeters, from 40 to 150")
  for (field, text, range) in [
    ("Weight", "9", grams), ("Weight", "5001", grams), ("Weight", "12.5", grams),
    ("Weight", "1e2", grams), ("Width", "39", millimeters), ("Width", "151", millimeters),
    ("Height", "", millimeters), ("Height", "60.5", millimeters),
  ] {
    enter(tab, field, text)
    expect tab.is_visible("{field} has to be {range}.")
    expect fields_of(tab) == before and tab.is_disabled("Undo")
    wait(10s)
    expect not tab.is_visible("{field} has to be {range}.")
  }
}

test "a long name wraps, and words that don't fit are kept until the label is large enough" {
  set_time_limit(120s)
  tab = open_showing(fully_worded())
  name = "Hollow Oak Farm Raw Unfiltered Spring Wildflower Honey 2027"
  tab.type("Name", name)
  expect lines_on(tab).join(" ").starts_with(name) and lines_on(tab)[0].size < name.size
  for (field, number) in [("Weight", "1001"), ("Width", "40"), ("Height", "40")] {
    enter(tab, field, number)
  }

  expect tab.is_visible(too_much) and can_save(tab) == (false, false)
  tab.reload()
  expect tab.is_visible(too_much) and can_save(tab) == (false, false) and tab.value("Name") == name
  enter(tab, "Width", "150")
  enter(tab, "Height", "100")
  expect not tab.is_visible(too_much) and can_save(tab) == (true, true)
}
