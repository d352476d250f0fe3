// Reads the overlay back from a picture, whether that's the canvas or a saved file.
import test_tabs { TestColor }
import ../rules/cell { Cell }
import ../rules/comb { Comb }
import ../rules/design { Design }
import ../rules/helpers { built_from, neighbor_counts }
import ../rules/point { Point }
import ../rules/polygon
import ./magnifier { Magnifier }

pub const teal = TestColor { r: 15, g: 127, b: 140, a: 255 }
pub const plum = TestColor { r: 142, g: 42, b: 110, a: 255 }
pub const navy = TestColor { r: 43, g: 58, b: 143, a: 255 }

pub fn comb_of(design: Design, round: Size = 10) -> Comb {
  built_from(design.plan, design.outline, round).comb
}

table mark_for(neighbors: Int) -> TestColor? {
  5    => teal
  6    => none
  7    => plum
  else => navy
}

// The color of a cell's mark, if it has one. That's read beside the numeral.
pub fn mark_on(cell: Cell, picture: Magnifier) -> TestColor? {
  middle = polygon.centroid(cell.corners)
  corner =
    cell.corners.max_by(each => (each.x - middle.x).abs()) else panic("a cell has no corners")
  color = picture.color_at(Point((middle.x + 2 * corner.x) / 3, (middle.y + 2 * corner.y) / 3))
  if [teal, plum, navy].has(color) { color } else { none }
}

pub fn expect_marks(comb: Comb, picture: Magnifier) {
  counts = neighbor_counts(comb)
  expect counts.count(n => n != 6) > 5
  for i, cell in comb.whole { expect mark_on(cell, picture) == mark_for(counts[i]) }
}

pub type Gold = pale | amber | treacle

table gold_for(neighbors: Int) -> Gold? {
  5    => Gold.pale
  6    => none
  7    => Gold.amber
  else => Gold.treacle
}

pub const gilt = TestColor { r: 255, g: 230, b: 150, a: 255 }

pub fn shade_of(color: TestColor) -> Gold? {
  match (color.r, color.g, color.b) {
    (235..=255, 205..=255, 140..=230) => Gold.pale
    (145..=215, 55..=110, 0..=15) => Gold.amber
    (60..=130, 20..=65, 0..=20) => Gold.treacle
    else => none
  }
}

// The shade of a cell's gold mark, if it has one. A mark is known by its bright edge, though the
// comb's rim may hide a side or two. Its middle has to be all of one shade, so it has no numeral.
pub fn gold_on(cell: Cell, picture: Magnifier) -> Gold? {
  edged = cell.sides.count(
    side => gilt == picture.color_at(
      Point(
        (87 * (side.from.x + side.to.x) + 26 * cell.center.x) / 200,
        (87 * (side.from.y + side.to.y) + 26 * cell.center.y) / 200,
      )
    )
  )

  if edged == 0 { return none }
  expect edged >= cell.sides.size - 2
  shade = shade_of(picture.color_at(cell.center)) else panic("a mark isn't any shade of gold")
  pitch = cell.site.width / 25
  for y in -3..=3 {
    for x in -3..=3 {
      expect shade_of(picture.color_at(Point(cell.center.x + x * pitch, cell.center.y + y * pitch)))
        == shade
    }
  }

  shade
}

// Returns the numbers of pale, amber and treacle marks.
pub fn expect_gold(comb: Comb, picture: Magnifier) -> List<Int> {
  marks = comb.whole.map(cell => gold_on(cell, picture))
  expect marks == neighbor_counts(comb).map(count => gold_for(count))
  Gold.all.map(shade => Int(marks.count(mark => mark == shade)))
}

// The numeral in a marked cell. It's told by its loops and a stroke or two, so any bold sans-serif
// typeface will do. The picture has to be some 2,000 pixels wide.
pub fn numeral_in(cell: Cell, picture: Magnifier) -> Int? {
  ink = ink_in(cell, picture)
  (left, right) = (try ink.map(dot => dot.0).min(), try ink.map(dot => dot.0).max())
  (top, bottom) = (try ink.map(dot => dot.1).min(), try ink.map(dot => dot.1).max())
  (width, height) = (right - left, bottom - top)
  has_shoulder = ink.any(((x, y)) => 4 * (x - left) <= width and 5 * (y - top) <= height)
  has_bowl = ink.any(((x, y)) => 6 * (right - x) <= width and 3 * (bottom - y) <= height)
  match rows_of_loops(ink) {
    [] => if has_bowl { 5 } else { 7 }
    [_] if not has_shoulder => 4
    [row] => if 2 * row < top + bottom { 9 } else { 6 }
    [_, _] => 8
    else => none
  }
}

// A numeral is read as a grid of dots, which goes this many columns and rows out from its middle.
const columns = 8
const rows = 9

fn ink_in(cell: Cell, picture: Magnifier) -> List<(Int, Int)> {
  middle = polygon.centroid(cell.corners)
  pitch = 7 + cell.site.width / 70
  var ink = List<(Int, Int)>()
  for y in -rows..=rows {
    for x in -columns..=columns {
      // The cell's walls are drawn in the same chalk, so this keeps clear of them.
      at = Point(middle.x + x * pitch, middle.y + y * pitch)
      is_clear = [(-30, 0), (30, 0), (0, -30), (0, 30)].all(
        ((right, down)) => cell.contains(Point(at.x + right, at.y + down))
      )
      if is_clear and picture.color_at(at).g > 180 { ink.push((x, y)) }
    }
  }

  ink
}

// The top row of each blank that's enclosed by ink.
fn rows_of_loops(ink: [(Int, Int)]) -> List<Int> {
  var seen = Set.of(ink), tops = List<Int>()
  flood(edit seen, (-columns - 1, -rows - 1))
  for y in -rows..=rows {
    for x in -columns..=columns {
      if seen.has((x, y)) { continue }
      tops.push(y)
      flood(edit seen, (x, y))
    }
  }

  tops
}

fn flood(edit seen: Set<(Int, Int)>, from: (Int, Int)) {
  var waiting: List<(Int, Int)> = [from]
  while waiting.pop() is some((x, y)) {
    if x.abs() > columns + 1 or y.abs() > rows + 1 or seen.has((x, y)) { continue }
    seen.add((x, y))
    waiting += [(x - 1, y), (x + 1, y), (x, y - 1), (x, y + 1)]
  }
}
