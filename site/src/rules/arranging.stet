// Finds a good layout for a label. It tries the lettering in several sizes and shapes, gives the
// comb the room that each leaves, and takes the best one that passes the check in `Layout.of`.
import ./blocks { Block, Paragraph, Style }
import ./layout { Area, Brief, Layout, Line, Placement, bounds_of, full_scale, least_margin }
import ./point { Point }
import ./wording { Ink, Passage }

// The smallest lettering has this margin. The little extra is for ink that's rounded to whole dots.
const tight_margin = least_margin + 15
const tight_gap = 120
const zoom_steps = 12

// Each line that wraps is one of its `flaws`.
data Draft { comb: Placement, lines: List<Line>, flaws: Int }

// Returns none if it doesn't all fit.
pub fn arrange(brief: Brief, measure: fn(Passage, Str) -> Ink) -> Layout? {
  claim if result is some(found) { layout.keeps_the_rules(found, brief) }

  paragraphs = brief.passages.map(passage => Paragraph {
    part: passage.part,
    direction: passage.direction(),
    settings: wording.settings(passage, text => measure(passage, text)),
  })

  var best: Layout? = none, best_merit = 0.0
  for step in 0..=zoom_steps {
    zoom = 100 + (most_zoom(brief) - 100) * step / zoom_steps
    style = Style { zoom, figure_height: brief.figure_height }
    for draft in drafts(brief, paragraphs, style) {
      if merit(draft, style) <= best_merit { continue }
      best = Layout.of(brief, draft.comb, draft.lines) else continue
      best_merit = merit(draft, style)
    }
  }

  best
}

// The name's type is at most an eighth of the side of a square that's as large as the label.
fn most_zoom(brief: Brief) -> Int {
  if brief.passages.is_empty() { return 100 }
  side = F64(brief.cut.width() * brief.cut.height()).sqrt().to_int_clamped()
  100 * side / 8 / layout.least_size(:name, brief.figure_height)
}

// A large comb counts for most, then large lettering, and then lines that don't wrap.
fn merit(draft: Draft, style: Style) -> F64 {
  F64(draft.comb.scale) * F64(style.zoom).pow(0.6) * (0.94).powi(draft.flaws)
}

fn drafts(brief: Brief, paragraphs: [Paragraph], style: Style) -> List<Draft> {
  shorter_side = min(brief.cut.width(), brief.cut.height())
  margin = max(tight_margin, min(style.grown(tight_margin, 45), shorter_side * 7 / 100))
  (width, height) = (brief.cut.width() - 2 * margin, brief.cut.height() - 2 * margin)
  match brief.cut {
    :rectangle(_, _) => on_jar(width, height, bounds_of(brief.outline), paragraphs, style)
    :circle(_) => on_lid(width / 2, brief.outline, paragraphs, style)
  }
}

// The first few paragraphs stand in a column to the right of the comb, and the rest run along the
// foot of the label. Either may have none.
fn on_jar(
  width: Int,
  height: Int,
  comb: Area,
  paragraphs: [Paragraph],
  style: Style,
) -> List<Draft> {
  var found = List<Draft>()
  for count in 0..=paragraphs.size {
    foot = blocks.within(width, paragraphs[count..], style) else continue
    var room = width
    while blocks.within(room, paragraphs[..count], style) is some(column) {
      found.push(beside(width, height, comb, column, foot, style) else break)
      if count == 0 { break }
      room = column.width - 1
    }
  }

  found
}

// Returns none if the lettering is too tall.
fn beside(width: Int, height: Int, comb: Area, column: Block, foot: Block, style: Style) -> Draft? {
  gap = style.grown(tight_gap, 120)
  across = width - if column.lines.is_empty() { 0 } else { column.width + style.grown(gap, 50) }
  down = height - if foot.lines.is_empty() { 0 } else { foot.height + gap }
  if column.height > down { return none }
  (comb_width, comb_height) = (comb.right - comb.left, comb.bottom - comb.top)
  scale = min(across * full_scale / comb_width, down * full_scale / comb_height)

  // The room that the comb can't use is shared out around the parts, and between them.
  head_height = max(column.height, comb_height * scale / full_scale)
  spare_across = across - comb_width * scale / full_scale
  left = spare_across / if column.lines.is_empty() { 2 } else { 3 }
  top = (down - head_height) * (if foot.lines.is_empty() { 5 } else { 4 }) / 10
  middle = top + head_height / 2 - height / 2
  Draft {
    comb: Placement {
      x: left - width / 2 - comb.left * scale / full_scale,
      y: middle - (comb.top + comb.bottom) * scale / (2 * full_scale),
      scale,
    },
    lines: column.lines_at(width / 2 - left - column.width / 2, middle - column.height / 2)
      + foot.lines_at(0, height / 2 - top - foot.height),
    flaws: column.breaks + foot.breaks + if are_details_parted(column, foot) { 3 } else { 0 },
  }
}

fn are_details_parted(column: Block, foot: Block) -> Bool {
  column.lines.last()?.part == :producer and not foot.lines.is_empty()
}

// The lettering sinks as low in the circle as it can, and the comb is above it.
fn on_lid(radius: Int, outline: [Point], paragraphs: [Paragraph], style: Style) -> List<Draft> {
  berths = List.filled_by(150, i => largest_in_circle(radius, outline, radius * (i - 99) / 100))
  comb_bottom = bounds_of(outline).bottom
  blocks.all_within(2 * radius, paragraphs, style).filter_map(block => {
    top = try lowest_top(radius, block)
    floor = top - if block.lines.is_empty() { 0 } else { style.grown(tight_gap, 100) }
    combs = berths.map(berth => Placement {
      ..berth,
      scale: min(berth.scale, (floor - berth.y) * full_scale / comb_bottom),
    })

    Draft {
      comb: try combs.max_by(comb => comb.scale),
      lines: block.lines_at(0, top),
      flaws: block.breaks,
    }
  })
}

// Returns none if a line is wider than the circle.
fn lowest_top(radius: Int, block: Block) -> Int? {
  var top = radius
  for line in block.lines {
    area = line.area()
    reach = max(-area.left, area.right)
    if reach > radius { return none }
    top = min(top, F64(radius * radius - reach * reach).sqrt().to_int_clamped() - area.bottom)
  }

  top
}

// The comb whose middle is at this height, and whose rim just touches the circle.
fn largest_in_circle(radius: Int, outline: [Point], middle: Int) -> Placement {
  var scale = F64.infinity()
  for corner in outline {
    for rim in [-layout.rim_reach, layout.rim_reach] {
      // This solves (scale * x)² + (middle + scale * y)² = radius².
      (x, y) = (F64(corner.x.abs() + layout.rim_reach), F64(corner.y + rim))
      (square, lean) = (x * x + y * y, y * F64(middle))
      root = (lean * lean + square * F64(radius * radius - middle * middle)).sqrt()
      scale = min(scale, (root - lean) / square)
    }
  }

  Placement { x: 0, y: middle, scale: (scale * F64(full_scale)).to_int_clamped() }
}
