// Choosing the style of the marks.
import codec
import test_tabs { BrowserTab, TestColor, css, open_tab, wait }
import ./rules/examples { Example }
import ./testing/magnifier { on_canvas }
import ./testing/marks { Gold, comb_of, expect_marks, gold_on, navy, plum, shade_of, teal }
import ./testing/tabs { census_of, copy_link, let_it_paint, open_finished, pressed_in, save, tilts }

with test_tabs

fn style_of(tab: BrowserTab) -> Text {
  [style] = pressed_in(tab, "Style of the marks") else panic("there isn't just one style")
  style
}

fn open_two_halves_in_gold() -> BrowserTab {
  tab = open_finished()
  for choice in ["Two halves", "Gold"] { tab.click(choice) }
  tab
}

// These are for five, seven, six and other numbers of sides.
fn swatches_of(tab: BrowserTab) -> List<TestColor> {
  [1, 2, 3, 4].map(place => {
    fill = tab.attribute(css(".census > :nth-child({place}) polygon"), "fill")
      else panic("a swatch has no color")
    some([r, g, b]) = codec.from_hex(fill[1..]) else panic("that isn't a color")
    TestColor { r, g, b, a: 255 }
  })
}

// The numbers of pale and amber marks on the canvas. It's slow to read, so this skips the hexagons.
fn gold_shown(tab: BrowserTab, example: Example, round: Size = 10) -> (Int, Int) {
  let_it_paint()
  canvas = on_canvas(tab)
  marks = comb_of(example.design(), round).whole
    .filter(cell => cell.corners.size != 6)
    .map(cell => gold_on(cell, canvas))
  (marks.count(mark => mark == :pale), marks.count(mark => mark == :amber))
}

test "the swatches follow the style, and the totals don't" {
  set_time_limit(120s)
  tab = open_finished()
  tab.click("Two halves")
  honey = swatches_of(tab)[2]
  expect style_of(tab) == "Numbered" and swatches_of(tab) == [teal, plum, honey, navy]
  tab.click("Gold")
  expect style_of(tab) == "Gold" and census_of(tab) == [5, 6, 360, 0]
  expect swatches_of(tab).map(color => shade_of(color))
    == [Gold.pale, Gold.amber, none, Gold.treacle]
  expect swatches_of(tab)[2] == honey
}

test "the style stays through an example, and is undone as a step of its own" {
  set_time_limit(240s)
  tab = open_two_halves_in_gold()
  tab.resize(1280, 800, pixel_ratio: 3.0)
  expect gold_shown(tab, :two_halves) == (5, 6)
  tab.click("Hanging")
  expect style_of(tab) == "Gold" and gold_shown(tab, :hanging) == (21, 20)
  tab.click("Undo")
  expect style_of(tab) == "Gold" and gold_shown(tab, :two_halves) == (5, 6)
  tab.click("Undo")
  expect style_of(tab) == "Numbered" and gold_shown(tab, :two_halves) == (0, 0)
  expect_marks(comb_of(Example.two_halves.design()), on_canvas(tab))
  tab.click("Redo")
  expect style_of(tab) == "Gold" and tilts(tab) == ["-10°", "10°"]
}

test "it stays through a surprise and each format" {
  set_time_limit(120s)
  tab = open_two_halves_in_gold()
  for choice in ["Surprise", "Jar format", "Lid format", "Picture format"] {
    tab.click(choice)
    expect style_of(tab) == "Gold"
  }
}

test "while the marks are off, the style can't be changed, doesn't show, and is remembered" {
  set_time_limit(240s)
  tab = open_finished()
  for choice in ["Two halves", "Mark the odd cells"] { tab.click(choice) }
  unmarked = save(tab)
  for choice in ["Mark the odd cells", "Gold"] { tab.click(choice) }
  gold = save(tab)
  tab.click("Mark the odd cells")
  expect tab.is_disabled("Numbered") and tab.is_disabled("Gold") and style_of(tab) == "Gold"
  expect save(tab) == unmarked and gold != unmarked

  tab.reload()
  tab.click("Mark the odd cells")
  expect style_of(tab) == "Gold" and tab.is_enabled("Numbered") and save(tab) == gold
  other = open_tab(copy_link(tab), browser: "another")
  other.type("Progress", "1000")
  expect style_of(other) == "Gold" and save(other) == gold
}

test "gold appears when the patches meet, and a change of style doesn't move the slider" {
  set_time_limit(240s)
  tab = open_two_halves_in_gold()
  tab.resize(1280, 800, pixel_ratio: 3.0)
  for progress in ["225", "449"] {
    tab.type("Progress", progress)
    gold = save(tab)
    tab.click("Numbered")
    expect tab.value("Progress") == progress and save(tab) == gold
    tab.click("Gold")
    wait(1s)
    expect tab.value("Progress") == progress and gold_shown(tab, :two_halves, 0) == (0, 0)
  }

  tab.type("Progress", "450")
  (pale, amber) = gold_shown(tab, :two_halves, 0)
  expect [pale, amber] == census_of(tab)[..2] and pale > 0
}
