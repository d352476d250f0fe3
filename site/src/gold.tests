// The gold marks, as they're painted.
import test_tabs { BrowserTab, TestColor }
import ./rules/cell { Cell }
import ./rules/comb { Comb }
import ./rules/design { Backdrop, Design, Honey }
import ./rules/examples { Example }
import ./rules/plan { Plan, Spot, Start }
import ./rules/point { Point, turn }
import ./rules/stores { Nest, fill }
import ./testing/ink { inked_in }
import ./testing/magnifier { Magnifier, on_file }
import ./testing/marks { Gold, comb_of, expect_gold, gilt, gold_on, shade_of }
import ./testing/png { Image }
import ./testing/tabs { enter, open_finished, open_showing, save }

with test_tabs

fn in_gold(example: Example) -> Design { Design { ..example.design(), mark_style: :gold } }

fn image_of(tab: BrowserTab) -> Image { png.decode(save(tab).body) }

test "fives are pale gold, sevens are deep amber, and a rarer shape is neither" {
  set_time_limit(240s)
  (example, counts) = each(
    (Example.two_halves, [5, 6, 0]),
    (Example.hanging, [21, 20, 0]),
    (Example.three_ways, [14, 12, 1]),
  )
  picture = on_file(image_of(open_showing(in_gold(example))))
  comb = comb_of(example.design())
  expect expect_gold(comb, picture) == counts
  for cell in comb.cut.filter(cell => comb.contains(cell.center)) {
    expect gold_on(cell, picture) is none
  }
}

fn difference(a: TestColor, b: TestColor) -> Int {
  (a.r - b.r).abs() + (a.g - b.g).abs() + (a.b - b.b).abs()
}

// Beside honey, a mark's shade has to be enough. Brood and pollen can be as dark as amber, so there
// its edge may do.
fn expect_marks_stand_out(design: Design, picture: Magnifier) {
  comb = comb_of(design)
  hexagons = fill(comb.whole + comb.cut, design.nest)
    .filter(store => store.cell.corners.size == 6 and comb.whole.has(store.cell))
  for cell in comb.whole.filter(cell => cell.corners.size != 6) {
    for store in hexagons.filter(store => store.cell.corners.any(at => cell.corners.has(at))) {
      beside = picture.color_at(store.cell.center)
      by_shade = difference(picture.color_at(cell.center), beside)
      expect by_shade >= 70 or (store.content != :honey and difference(gilt, beside) >= 150)
    }
  }
}

test "the same cells are marked on each honey and backdrop, and stand out from the hexagons" {
  set_time_limit(240s)
  honey = each(Honey.acacia, Honey.clover, Honey.heather)
  backdrop = each(Backdrop.dark, Backdrop.paper, Backdrop.clear)
  design = Design { ..in_gold(:patchwork), outline: :heart, honey, backdrop }
  picture = on_file(image_of(open_showing(design)))
  expect expect_gold(comb_of(design), picture)[..2] == [26, 22]
  expect_marks_stand_out(design, picture)
}

test "they stand out over brood and pollen" {
  set_time_limit(240s)
  design = Design { ..in_gold(:patchwork), nest: Nest { brood: 60, pollen: 40 } }
  picture = on_file(image_of(open_showing(design)))
  expect expect_gold(comb_of(design), picture) == [34, 26, 2]
  expect_marks_stand_out(design, picture)
}

fn is_within(reach: F64, cell: Cell, at: Point) -> Bool {
  cell.contains(at) or cell.sides.any(side => {
    length = side.from.distance(side.to)
    F64(turn(side.from, side.to, at).abs()) / length <= reach
      and max(at.distance(side.from), at.distance(side.to)) <= length + reach
  })
}

// Every dot that differs is in an odd cell or on its wall, which reaches out 0.17 mm and a dot or
// two.
fn expect_same_but_for_marks(comb: Comb, gold: Magnifier, other: Image) {
  :file(image) = gold.source else panic("only a file can be compared dot for dot")
  expect (image.width, image.height) == (other.width, other.height)
  odd = comb.whole.filter(cell => cell.corners.size != 6)
  for y in 0..other.height {
    for x in 0..other.width {
      if image.pixel(x, y) == other.pixel(x, y) { continue }
      at = Point(
        ((F64(x) + 0.5 - gold.x) / gold.scale).to_int_clamped(),
        ((F64(y) + 0.5 - gold.y) / gold.scale).to_int_clamped(),
      )
      expect odd.any(
        cell => at.distance(cell.center) < 1000.0 and is_within(17.0 + 2.0 / gold.scale, cell, at)
      )
    }
  }
}

// Until it's relaxed, this has a cell whose wall is nearer its center than its gleam would be.
const cramped = Plan {
  starts: [
    Start { at: Spot(-3755, 3296), tilt: -23, size: :drone },
    Start { at: Spot(4083, -2149), tilt: 22, size: :drone },
  ],
  worker_width: 400,
  drone_width: 1000,
  squeeze: 60,
}

test "the style changes nothing but the marks, even where cells are squeezed" {
  set_time_limit(240s)
  plan = each(cramped, Plan { ..cramped, starts: Example.patchwork.design().plan.starts })
  design = Design { plan, outline: :round, mark_style: :gold, title: "Oak" }
  (progress, round) = each((450, 0), (1000, 10))
  tab = open_showing(design)
  tab.type("Progress", "{progress}")
  gold = on_file(image_of(tab))
  tab.click("Numbered")
  expect_same_but_for_marks(comb_of(design, round), gold, image_of(tab))
}

test "the meeting lines are traced over the gold" {
  set_time_limit(240s)
  design = Design { ..in_gold(:hanging), traces_lines: true }
  (picture, comb) = (on_file(image_of(open_showing(design))), comb_of(design))
  for cell in comb.whole.filter(cell => cell.corners.size != 6) {
    expect shade_of(picture.color_at(cell.center))
      == if cell.corners.size == 5 { Gold.pale } else { Gold.amber }
  }

  walls = comb.meeting_walls.filter(wall => wall.from.is_within(3500))
  expect walls.size > 20
  for wall in walls {
    middle = Point((wall.from.x + wall.to.x) / 2, (wall.from.y + wall.to.y) / 2)
    expect picture.color_at(middle) == TestColor { r: 255, g: 248, b: 230, a: 255 }
  }
}

// The comb is found by its outline, on a clear backdrop, and its rim is 1.5 mm wide. On average the
// ink reaches half a dot past each side.
fn magnify(image: Image, comb: Comb, on_clear: Image) -> Magnifier {
  area = inked_in(on_clear).comb
  (xs, ys) =
    (comb.outline.map(at => Int(at.x)).sorted(), comb.outline.map(at => Int(at.y)).sorted())
  scale = F64(area.right - area.left - 1) / F64(xs[xs.size - 1] - xs[0] + 150)
  Magnifier {
    source: :file(image),
    x: (F64(area.left + area.right) - F64(xs[0] + xs[xs.size - 1]) * scale) / 2.0,
    y: (F64(area.top + area.bottom) - F64(ys[0] + ys[ys.size - 1]) * scale) / 2.0,
    scale,
  }
}

test "a jar label and a lid are saved in gold, with the comb and lettering where Numbered has them" {
  set_time_limit(240s)
  (format, size) = each(("Jar format", (2220, 1512)), ("Lid format", (1512, 1512)))
  tab = open_finished()
  for choice in ["Hanging", "Gold", "Jar format"] { tab.click(choice) }
  tab.paste("Name", "Hollow Oak Honey")
  enter(tab, "Weight", "340")
  tab.click(format)
  image = image_of(tab)
  expect (image.width, image.height) == size
  tab.click("Numbered")
  numbered = image_of(tab)
  tab.click("Clear")
  comb = comb_of(Example.hanging.design())
  gold = magnify(image, comb, image_of(tab))
  expect expect_gold(comb, gold) == [21, 20, 0]
  expect_same_but_for_marks(comb, gold, numbered)
}
