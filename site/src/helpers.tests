// What the page tests share. Places in the picture are in millimeters from the middle of the comb.
import test_tabs { BrowserTab, TestColor, css, open_tab, wait }

pub fn open_finished() -> BrowserTab {
  tab = open_tab("/")
  let_it_paint()
  tab
}

pub fn let_it_paint() { wait(100ms) }

// The picture is 152 mm wide, and the middle of the comb is 76 mm from its left and its top.
pub fn pixel_of(tab: BrowserTab, x: F64, y: F64) -> (F64, F64) {
  scale = tab.bounding_box(css("canvas")).width / 152.0
  ((x + 76.0) * scale, (y + 76.0) * scale)
}

pub fn color_at(tab: BrowserTab, x: F64, y: F64) -> TestColor {
  (left, top) = pixel_of(tab, x, y)
  tab.color_at(css("canvas"), left, top)
}

// The numbers of cells with five, seven, six and other numbers of sides.
pub fn census_of(tab: BrowserTab) -> List<Int> {
  tab.texts(css(".census dd")).map(text => text.to_int() else panic("a count isn't a number"))
}
