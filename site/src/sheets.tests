// The choice of paper, and the sheets that the page saves.
import test_tabs { BrowserTab, open_tab, wait }
import ./rules/design { Design }
import ./rules/helpers { fully_worded }
import ./testing/pdf_reader { number_after, object_at, page_entries, page_of }
import ./testing/png
import ./testing/tabs { copy_link, enter, lines_on, open_finished, open_showing, save, tilts }

with test_tabs

fn says(tab: BrowserTab, paper: Str, labels: Str) -> Bool {
  tab.is_visible(
    "One {paper} sheet holds {labels}. Print it at actual size, and not to fit the page."
  )
}

test "the page says how many labels a sheet holds" {
  set_time_limit(120s)
  tab = open_finished()
  expect not tab.is_visible("A4") and tab.is_disabled("Save sheet")
  tab.click("Jar format")
  expect tab.attribute("A4", "aria-pressed") == "true" and says(tab, "A4", "8 labels")
  for (width, height, labels) in [
    ("91", "60", "8 labels"), ("92", "60", "4 labels"), ("40", "40", "24 labels"),
    ("150", "150", "1 label"), ("60", "80", "8 labels"),
  ] {
    enter(tab, "Width", width)
    enter(tab, "Height", height)
    expect says(tab, "A4", labels) and tab.is_enabled("Save sheet")
  }

  tab.click("US Letter")
  expect says(tab, "US Letter", "9 labels")
  tab.click("Lid format")
  expect says(tab, "US Letter", "12 labels")
  tab.click("Undo")
  tab.click("Undo")
  expect says(tab, "A4", "8 labels")
}

// The picture that's in the sheet has to be the one that Save picture gives, dot for dot.
fn expect_same_label(tab: BrowserTab, sheet: [u8]) {
  image = png.decode(save(tab).body)
  label = object_at(sheet, page_entries(sheet), "/Label")
  mask = object_at(sheet, label.entries, "/SMask")
  for entries in [label.entries, mask.entries] {
    expect number_after(entries, "/Width") == image.width
    expect number_after(entries, "/Height") == image.height
  }

  (colors, opacities) = (png.inflate(label.stream[2..]), png.inflate(mask.stream[2..]))
  expect opacities.size == image.width * image.height and colors.size == 3 * opacities.size
  for dot in 0..opacities.size by 7 {
    color = image.pixel(dot % image.width, dot / image.width)
    expect Int(opacities[dot]) == color.a
    if color.a == 255 {
      expect [color.r, color.g, color.b] == colors[3 * dot..3 * dot + 3].map(part => Int(part))
    }
  }
}

test "an A4 sheet has 8 of the jar label that's showing" {
  set_time_limit(240s)
  tab = open_showing(fully_worded())
  tab.type("Progress", "700")
  tab.click("Trace the meeting lines")
  sheet = save(tab, button: "Save sheet")
  page = page_of(sheet.body)
  expect sheet.name == "hollow-oak-honey.pdf" and page.height.is_near(297.0, 0.01)
  expect page.labels.size == 8 and page.labels[0].top_left.is_at(11.0, 20.5)
  expect_same_label(tab, sheet.body)
}

// This follows README's example, step by step.
test "an A4 sheet has 8 of a label in gold" {
  set_time_limit(240s)
  tab = open_tab("/")
  tab.set_frame_rate(5)
  tab.click("Hanging")
  wait(8s)
  expect tab.is_visible("Grow again")
  for choice in ["Gold", "Jar format"] { tab.click(choice) }
  tab.type("Name", "Hollow Oak Honey")
  enter(tab, "Weight", "340")
  expect lines_on(tab).join(" ") == "Hollow Oak Honey 340 g (12 oz)"
  expect (tab.value("Width"), tab.value("Height")) == ("90", "60")
  sheet = save(tab, button: "Save sheet")
  page = page_of(sheet.body)
  expect sheet.name == "hollow-oak-honey.pdf"
  expect page.labels.size == 8 and page.height.is_near(297.0, 0.01)
  expect_same_label(tab, sheet.body)
}

test "a Letter sheet has 12 lids, and a clear backdrop leaves the paper bare" {
  set_time_limit(240s)
  tab = open_showing(Design { ..fully_worded(), format: :lid, backdrop: :clear })
  tab.click("US Letter")
  sheet = save(tab, button: "Save sheet")
  page = page_of(sheet.body)
  expect page.labels.size == 12 and page.height.is_near(279.4, 0.01)
  expect_same_label(tab, sheet.body)
}

test "a picture can be saved while a sheet is still being made" {
  set_time_limit(120s)
  tab = open_showing(fully_worded())
  for button in ["Save sheet", "Save picture"] { tab.click(button) }
  while tab.downloads().size < 2 { wait(10ms) }
  expect tab.downloads().map(file => file.name).sorted()
    == ["hollow-oak-honey.pdf", "hollow-oak-honey.png"]
}

test "the size, the paper and the wording survive an example and a surprise, and go in a link" {
  set_time_limit(120s)
  tab = open_showing(Design { ..fully_worded(), jar_width: 60, jar_height: 80 })
  wording = lines_on(tab).join(" ")
  for choice in ["US Letter", "Surprise", "Patchwork"] { tab.click(choice) }
  other = open_tab(copy_link(tab), browser: "another")
  for each_tab in [tab, other] {
    expect says(each_tab, "US Letter", "9 labels") and tilts(each_tab).size == 6
    expect each_tab.value("Width") == "60" and each_tab.value("Height") == "80"
    expect lines_on(each_tab).join(" ") == wording
  }

  expect lines_on(other) == lines_on(tab)
}
