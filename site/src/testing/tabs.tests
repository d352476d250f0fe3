// Opens the page in a tab, works its controls, and reads what it says.
import json
import test_tabs { BrowserTab, TestFile, css, open_blank_tab, wait }
import ../bees { Bees }
import ../rules/builder { Built }
import ../rules/design { Design }
import ../rules/link
import ../rules/outline { Outline }
import ../rules/plan { Plan }

// With no cells to paint, each step is quick.
pub data IdleBees {}

pub IdleBees is Bees {
  fn build(self, _plan: Plan, _outline: Outline, _round: Size) -> Built? { none }
}

// Someone who has asked for less motion gets the finished comb at once.
pub fn open_finished() -> BrowserTab {
  tab = open_blank_tab()
  tab.set_reduced_motion(true)
  tab.visit("/")
  let_it_paint()
  tab
}

pub fn show(tab: BrowserTab, design: Design) {
  tab.visit("/?comb={link.encode(design)}")
  let_it_paint()
}

pub fn open_showing(design: Design) -> BrowserTab {
  tab = open_blank_tab()
  tab.set_reduced_motion(true)
  show(tab, design)
  tab
}

pub fn let_it_paint() { wait(100ms) }

// The numbers of cells with five, seven, six and other numbers of sides.
pub fn census_of(tab: BrowserTab) -> List<Int> {
  tab.texts(css(".census dd")).map(text => text.to_int() else panic("a count isn't a number"))
}

// The slider goes up to 60%, and its thumb is 16 pixels wide.
pub fn point_at_brood(tab: BrowserTab, percent: F64) {
  box = tab.bounding_box("Brood")
  tab.point_at("Brood", 8.0 + (box.width - 16.0) * percent / 60.0, box.height / 2.0)
}

// Where a knob is on a Picture, to the nearest millimeter from the middle of the comb.
pub fn place_of(tab: BrowserTab, pin: Str) -> (F64, F64) {
  (box, picture) = (tab.bounding_box(pin), tab.bounding_box(css("canvas")))
  scale = 152.0 / picture.width
  x = (box.x + box.width / 2.0 - picture.x) * scale - 76.0
  y = (box.y + box.height / 2.0 - picture.y) * scale - 76.0
  (x.round(), y.round())
}

pub fn tilts(tab: BrowserTab) -> List<Text> { tab.texts(css(".starts .reading")) }

// The words on each button that's pressed, in a row of choices.
pub fn pressed_in(tab: BrowserTab, row: Str) -> List<Text> {
  tab.texts(css(`[aria-label="` + row + `"] [aria-pressed="true"]`))
}

// The page is as it first opens, with no edit to undo.
pub fn expect_three_ways(tab: BrowserTab) {
  expect tilts(tab) == ["-14°", "8°", "26°"] and census_of(tab) == [14, 12, 317, 1]
  expect tab.is_disabled("Undo")
}

// The lines of lettering on a jar or lid label, as the canvas describes them.
pub fn lines_on(tab: BrowserTab) -> List<Text> {
  description = tab.attribute(css("canvas"), "aria-label") else panic("it has no description")
  (_, some(lettering)) = description.cut_text("The label reads: ") else return []
  lettering.lines().map(line => Text(line))
}

// A number isn't taken until it's finished.
pub fn enter(tab: BrowserTab, field: Str, number: Str) {
  tab.type(field, number)
  tab.press("enter")
}

pub fn saved_design(tab: BrowserTab) -> Design {
  json.decode<Design>(tab.stored(:local, "design") else panic("nothing is saved"))
}

// How many times the page is saying that a saved design has been replaced.
pub fn warnings(tab: BrowserTab) -> Int {
  warning = "This replaces the comb that you had saved. Undo leads back to it, until you leave."
  tab.texts(css(".toast")).count(text => text.starts_with(warning))
}

pub fn copy_link(tab: BrowserTab) -> Text {
  tab.click("Copy link")
  address = tab.copied() else panic("nothing was copied")
  "/?" + (address.cut('?').1 else panic("the link has no design"))
}

pub fn save(tab: BrowserTab, button: Str = "Save picture") -> TestFile {
  count = tab.downloads().size
  tab.click(button)

  // The browser encodes it in real time, which one long wait on the page's clock would skip past.
  while tab.downloads().size == count { wait(10ms) }
  tab.downloads()[count]
}
