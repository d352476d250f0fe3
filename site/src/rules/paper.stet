// How labels are tiled on a sheet of paper. Lengths are in hundredths of a millimeter from the
// paper's top left.
import json { Json }
import ./format { Cut, bleed }
import ./layout { Area }

pub table Paper | label: Str  | width: Int | height: Int {
  a4            | "A4"        | 21_000     | 29_700
  letter        | "US Letter" | 21_590     | 27_940
}

pub Paper is Json

const margin = 1000

// The columns or the rows: `count` boxes, each `step` long, of which the first is at `start`.
data Run { start: Int, step: Int, count: Int }

fn Run.new(length: Int, step: Int) -> Run {
  count = (length - 2 * margin) / step
  Run { start: (length - count * step) / 2, step, count }
}

fn Run.edge(self, index: Int) -> Int { @start + index * @step }

data Grid { columns: Run, rows: Run }

fn Grid.new(paper: Paper, width: Int, height: Int) -> Grid {
  Grid { columns: Run(paper.width, width), rows: Run(paper.height, height) }
}

fn Grid.count(self) -> Int { @columns.count * @rows.count }

pub fn is_turned(paper: Paper, cut: Cut) -> Bool {
  (width, height) = (cut.width_with_bleed(), cut.height_with_bleed())
  Grid(paper, height, width).count() > Grid(paper, width, height).count()
}

fn grid_for(paper: Paper, cut: Cut) -> Grid {
  (width, height) = (cut.width_with_bleed(), cut.height_with_bleed())
  if is_turned(paper, cut) { Grid(paper, height, width) } else { Grid(paper, width, height) }
}

// Each label's box, which includes its bleed, a row at a time.
pub fn boxes(paper: Paper, cut: Cut) -> List<Area> {
  // Each is the label's size plus 2 mm all round, and is at least 10 mm from the paper's edges.
  claim every box in result {
    if is_turned(paper, cut) {
      box.right - box.left == cut.height() + 400 and box.bottom - box.top == cut.width() + 400
    } else {
      box.right - box.left == cut.width() + 400 and box.bottom - box.top == cut.height() + 400
    }
  }

  claim every box in result {
    1000 <= box.left
      and box.right <= paper.width - 1000
      and 1000 <= box.top
      and box.bottom <= paper.height - 1000
  }

  // No label is printed over another, and no sheet is empty.
  claim every later in 0..result.size {
    every earlier in 0..later {
      result[earlier].right <= result[later].left or result[earlier].bottom <= result[later].top
    }
  }

  claim result.size > 0

  // They're turned only if more then fit.
  spec upright = most_boxes(paper, cut.width(), cut.height())
  spec turned = most_boxes(paper, cut.height(), cut.width())
  claim result.size == max(upright, turned) and is_turned(paper, cut) == (turned > upright)

  Grid { columns, rows } = grid_for(paper, cut)
  List.filled_by(columns.count * rows.count, index => {
    (left, top) = (columns.edge(index % columns.count), rows.edge(index / columns.count))
    Area { left, top, right: left + columns.step, bottom: top + rows.step }
  })
}

// How many labels fit in rows and columns, with their bleed and the paper's margins.
spec fn most_boxes(paper: Paper, width: Int, height: Int) -> Int {
  ((paper.width - 2000) / (width + 400)) * ((paper.height - 2000) / (height + 400))
}

// A guide shows where to cut. A tick is a thin rectangle. A ring is a line as thick as a tick, and
// this is its middle.
pub type Guide = tick(Area) | ring(x: Int, y: Int, radius: Int)

pub const guide_thickness = 16

// A ring is cut just inside its line.
const ring_clearance = 20

// A tick stops this short of a cut, so that it doesn't show if the cut is a little off.
const clearance = 50
const tick_in_margin = 450

pub fn guides(paper: Paper, cut: Cut) -> List<Guide> {
  if cut is :circle(_) {
    radius = cut.width() / 2 + ring_clearance
    return boxes(paper, cut)
      .map(box => Guide.ring((box.left + box.right) / 2, (box.top + box.bottom) / 2, radius))
  }

  Grid { columns, rows } = grid_for(paper, cut)
  ticks(columns, rows).map(area => Guide.tick(area))
    + ticks(rows, columns).map(area => Guide.tick(Area {
      left: area.top,
      top: area.left,
      right: area.bottom,
      bottom: area.right,
    }))
}

// Upright ticks in line with each column's two cuts, above, between and below the rows.
fn ticks(columns: Run, rows: Run) -> List<Area> {
  var found = List<Area>()
  for gap in 0..=rows.count {
    top = rows.edge(gap) - if gap == 0 { tick_in_margin } else { bleed - clearance }
    bottom = rows.edge(gap) + if gap == rows.count { tick_in_margin } else { bleed - clearance }
    for column in 0..columns.count {
      for x in [columns.edge(column) + bleed, columns.edge(column + 1) - bleed] {
        found.push(Area {
          left: x - guide_thickness / 2,
          top,
          right: x + guide_thickness / 2,
          bottom,
        })
      }
    }
  }

  found
}
