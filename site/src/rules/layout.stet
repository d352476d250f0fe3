// Where the comb and the lettering go on a label, and the check that every layout has to pass.
// Lengths are in hundredths of a millimeter from the label's center, and y points down.
import ./direction { Direction }
import ./format { Cut }
import ./point { Point, units_per_mm }
import ./weight
import ./wording { Ink, Part, Passage, em }

// How far the comb and the lettering stay inside the cut.
pub const least_margin = 3 * units_per_mm
const least_comb = 20 * units_per_mm

// The rim that's painted along the outline reaches this far past it, in the comb's own units.
pub const rim_reach = 75

// The scale of a comb at its natural size.
pub const full_scale = 1000

// How tall the shortest figure in the weight's typeface is, in thousandths of the type's size.
pub type FigureHeight = Int where it > 0

// All that a layout depends on.
pub data Brief {
  cut: Cut,
  outline: List<Point>,
  passages: List<Passage>,
  figure_height: FigureHeight,
}

pub data Area { left: Int, top: Int, right: Int, bottom: Int }

fn Area.is_clear_of(self, other: Area) -> Bool {
  @right <= other.left or other.right <= @left or @bottom <= other.top or other.bottom <= @top
}

fn Area.is_inside(self, cut: Cut) -> Bool {
  claim result == is_3_mm_inside(self, cut)

  (x, y) = (max(@left.abs(), @right.abs()), max(@top.abs(), @bottom.abs()))
  (across, down) = (cut.width() / 2 - least_margin, cut.height() / 2 - least_margin)
  match cut {
    :rectangle(_, _) => x <= across and y <= down
    :circle(_) => x * x + y * y <= across * across
  }
}

// The box around an outline and its rim.
pub fn bounds_of(outline: [Point]) -> Area {
  claim every corner in outline {
    result.left + rim_reach <= corner.x <= result.right - rim_reach
      and result.top + rim_reach <= corner.y <= result.bottom - rim_reach
  }

  (xs, ys) = (outline.map(corner => Int(corner.x)), outline.map(corner => Int(corner.y)))
  (some(left), some(top), some(right), some(bottom)) =
    (xs.min(), ys.min(), xs.max(), ys.max()) else panic("the outline has no corners")
  rim_around(Area { left, top, right, bottom })
}

fn rim_around(area: Area) -> Area {
  Area {
    left: area.left - rim_reach,
    top: area.top - rim_reach,
    right: area.right + rim_reach,
    bottom: area.bottom + rim_reach,
  }
}

// Where the middle of the comb is. It has one scale for both directions.
pub data Placement { x: Int, y: Int, scale: Int }

// Where a part of the comb is on the label, rounded outward.
fn Placement.of_area(self, area: Area) -> Area {
  claim 1000 * (result.left - @x) <= area.left * @scale
    and 1000 * (result.top - @y) <= area.top * @scale
  claim 1000 * (result.right - @x) >= area.right * @scale
    and 1000 * (result.bottom - @y) >= area.bottom * @scale

  Area {
    left: @x + (area.left * @scale).floor_div(full_scale),
    top: @y + (area.top * @scale).floor_div(full_scale),
    right: @x + (area.right * @scale).ceil_div(full_scale),
    bottom: @y + (area.bottom * @scale).ceil_div(full_scale),
  }
}

fn Placement.of_corner(self, corner: Point) -> Area {
  @of_area(rim_around(Area { left: corner.x, top: corner.y, right: corner.x, bottom: corner.y }))
}

// A row of lettering. The left end of its baseline is at x and y, whichever way it runs.
pub data Line { part: Part, direction: Direction, text: Text, ink: Ink, size: Int, x: Int, y: Int }

// The box around its ink, rounded outward.
pub fn Line.area(self) -> Area {
  // The rules are stated with this, so it's pinned to the ink here.
  claim 1000 * (result.left - @x) <= @ink.left * @size
    and 1000 * (result.top - @y) <= @ink.top * @size
  claim 1000 * (result.right - @x) >= @ink.right * @size
    and 1000 * (result.bottom - @y) >= @ink.bottom * @size

  Area {
    left: @x + (@ink.left * @size).floor_div(em),
    top: @y + (@ink.top * @size).floor_div(em),
    right: @x + (@ink.right * @size).ceil_div(em),
    bottom: @y + (@ink.bottom * @size).ceil_div(em),
  }
}

// These are 12 points and 8, rounded up.
pub fn least_size(part: Part, figure_height: FigureHeight) -> Int {
  match part {
    :name => 424
    :weight(grams) => max(283, (weight.least_figure_height(grams) * em).ceil_div(figure_height))
    else => 283
  }
}

pub type Layout {
  pub readonly cut: Cut,
  pub readonly comb: Placement,
  pub readonly lines: List<Line>,
}

// This is the only way to make a Layout. It returns none if the layout would break a rule.
pub fn Layout.of(brief: Brief, comb: Placement, lines: [Line]) -> Layout? {
  claim if result is some(layout) { keeps_the_rules(layout, brief) }

  bounds = bounds_of(brief.outline)
  longer_side = max(bounds.right - bounds.left, bounds.bottom - bounds.top) - 2 * rim_reach
  if longer_side * comb.scale < least_comb * full_scale { return none }
  if not brief.outline.all(corner => comb.of_corner(corner).is_inside(brief.cut)) { return none }

  for i, line in lines {
    if line.size < least_size(line.part, brief.figure_height) { return none }
    if line.part is :weight(_) and not weight.ends_with_unit(line.text) { return none }
    area = line.area()
    if not area.is_inside(brief.cut) or not area.is_clear_of(comb.of_area(bounds)) { return none }
    if not lines[..i].all(earlier => area.is_clear_of(earlier.area())) { return none }
  }

  printed = lines.flat_map(line => words_of(line.part, line.text))
  if printed != brief.passages.flat_map(passage => words_of(passage.part, passage.text)) {
    return none
  }

  Layout { cut: brief.cut, comb, lines }
}

fn words_of(part: Part, text: Str) -> List<(Part, Text)> {
  text.words().list().map(word => (part, Text(word)))
}

pub spec fn keeps_the_rules(layout: Layout, brief: Brief) -> Bool {
  layout.cut == brief.cut
    and layout.lines.flat_map(line => words_of(line.part, line.text))
      == brief.passages.flat_map(passage => words_of(passage.part, passage.text))
    and (every line in layout.lines { is_large_enough(line, brief.figure_height) })
    and (every line in layout.lines { keeps_numbers_with_units(line) })
    and (every line in layout.lines { is_3_mm_inside(line.area(), brief.cut) })
    and (every corner in brief.outline { is_3_mm_inside(layout.comb.of_corner(corner), brief.cut) })
    and (every line in layout.lines {
      are_apart(line.area(), layout.comb.of_area(bounds_of(brief.outline)))
    })
    and every later in 0..layout.lines.size {
      every earlier in 0..later {
        are_apart(layout.lines[earlier].area(), layout.lines[later].area())
      }
    }
}

// An inch is 72 points, and 2,540 hundredths of a millimeter.
spec fn is_large_enough(line: Line, figure_height: Int) -> Bool {
  line.size * 72 >= 8 * 2540
    and (if line.part == :name { line.size * 72 >= 12 * 2540 })
    and if line.part is :weight(grams) {
      millimeters = if grams <= 50 {
        2
      } else if grams <= 200 {
        3
      } else if grams <= 1000 {
        4
      } else {
        6
      }

      line.size * figure_height >= millimeters * 100 * 1000
    }
}

// A weight's words are in order, so this leaves just "340 g (12 oz)", or "340 g" and "(12 oz)".
spec fn keeps_numbers_with_units(line: Line) -> Bool {
  if line.part is :weight(_) { line.text.ends_with(" g") or line.text.ends_with(" oz)") }
}

spec fn is_3_mm_inside(area: Area, cut: Cut) -> Bool {
  is_point_3_mm_inside(area.left, area.top, cut)
    and is_point_3_mm_inside(area.right, area.top, cut)
    and is_point_3_mm_inside(area.left, area.bottom, cut)
    and is_point_3_mm_inside(area.right, area.bottom, cut)
}

spec fn is_point_3_mm_inside(x: Int, y: Int, cut: Cut) -> Bool {
  match cut {
    :rectangle(width, height) => x.abs() <= 50 * width - 300 and y.abs() <= 50 * height - 300
    :circle(diameter) => x * x + y * y <= (50 * diameter - 300) * (50 * diameter - 300)
  }
}

spec fn are_apart(a: Area, b: Area) -> Bool {
  min(a.right, b.right) <= max(a.left, b.left) or min(a.bottom, b.bottom) <= max(a.top, b.top)
}
