// The gold marks, as they're painted.
import test_tabs { BrowserTab, TestColor }
import ./helpers { color_in, open_showing, save }
import ./marks { comb_of, expect_gold, gilt, gold_on }
import ./png { Image }
import ./rules/design { Backdrop, Design, Honey }
import ./rules/examples { Example }
import ./rules/stores { Nest, fill }

with test_tabs

fn in_gold(example: Example) -> Design { Design { ..example.design(), mark_style: :gold } }

fn picture_of(tab: BrowserTab) -> Image { png.decode(save(tab).body) }

test "fives are pale gold, sevens are deep amber, and a rarer shape is neither" {
  set_time_limit(240s)
  (example, counts) = each(
    (Example.two_halves, [5, 6, 0]),
    (Example.hanging, [21, 20, 0]),
    (Example.three_ways, [14, 12, 1]),
  )
  image = picture_of(open_showing(in_gold(example)))
  comb = comb_of(example.design())
  expect expect_gold(comb, at => color_in(image, at)) == counts
  for cell in comb.cut.filter(cell => comb.contains(cell.center)) {
    expect gold_on(cell, at => color_in(image, at)) is none
  }
}

fn difference(a: TestColor, b: TestColor) -> Int {
  (a.r - b.r).abs() + (a.g - b.g).abs() + (a.b - b.b).abs()
}

// Beside honey, a mark's shade has to be enough. Brood and pollen can be as dark as amber, so there
// its edge may do.
fn expect_marks_stand_out(design: Design, image: Image) {
  comb = comb_of(design)
  hexagons = fill(comb.whole + comb.cut, design.nest)
    .filter(store => store.cell.corners.size == 6 and comb.whole.has(store.cell))
  for cell in comb.whole.filter(cell => cell.corners.size != 6) {
    for store in hexagons.filter(store => store.cell.corners.any(at => cell.corners.has(at))) {
      beside = color_in(image, store.cell.center)
      by_shade = difference(color_in(image, cell.center), beside)
      expect by_shade >= 70 or (store.content != :honey and difference(gilt, beside) >= 150)
    }
  }
}

test "the same cells are marked on each honey and backdrop, and stand out from the hexagons" {
  set_time_limit(240s)
  honey = each(Honey.acacia, Honey.clover, Honey.heather)
  backdrop = each(Backdrop.dark, Backdrop.paper, Backdrop.clear)
  design = Design { ..in_gold(:patchwork), outline: :heart, honey, backdrop }
  image = picture_of(open_showing(design))
  expect expect_gold(comb_of(design), at => color_in(image, at))[..2] == [26, 22]
  expect_marks_stand_out(design, image)
}

test "they stand out over brood and pollen" {
  set_time_limit(240s)
  design = Design { ..in_gold(:patchwork), nest: Nest { brood: 60, pollen: 40 } }
  image = picture_of(open_showing(design))
  expect expect_gold(comb_of(design), at => color_in(image, at)) == [34, 26, 2]
  expect_marks_stand_out(design, image)
}
