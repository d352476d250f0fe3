// How labels are tiled on a sheet of paper. Lengths are in hundredths of a millimeter from the
// paper's top left.
import json { Json }
import ./format { Cut, bleed }
import ./layout { Area }

pub table Paper | label: Str  | width: Int | height: Int {
  a4            | "A4"        | 21_000     | 29_700
  letter        | "US Letter" | 21_590     | 27_940
}

pub Paper is Json

const margin = 1000

// The columns or the rows: `count` boxes, each `step` long, of which the first is at `start`.
data Run { start: Int, step: Int, count: Int }

fn Run.new(length: Int, step: Int) -> Run {
  count = (length - 2 * margin) / step
  Run { start: (length - count * step) / 2, step, count }
}

fn Run.edge(self, index: Int) -> Int { @start + index * @step }

data Grid { columns: Run, rows: Run }

fn Grid.new(paper: Paper, width: Int, height: Int) -> Grid {
  Grid { columns: Run(paper.width, width), rows: Run(paper.height, height) }
}

fn Grid.count(self) -> Int { @columns.count * @rows.count }

pub fn is_turned(paper: Paper, cut: Cut) -> Bool {
  (width, height) = (cut.width_with_bleed(), cut.height_with_bleed())
  Grid(paper, height, width).count() > Grid(paper, width, height).count()
}

fn grid_for(paper: Paper, cut: Cut) -> Grid {
  (width, height) = (cut.width_with_bleed(), cut.height_with_bleed())
  if is_turned(paper, cut) { Grid(paper, height, width) } else { Grid(paper, width, height) }
}

// Each label's box, which includes its bleed, a row at a time.
pub fn boxes(paper: Paper, cut: Cut) -> List<Area> {
  Grid { columns, rows } = grid_for(paper, cut)
  List.filled_by(columns.count * rows.count, index => {
    (left, top) = (columns.edge(index % columns.count), rows.edge(index / columns.count))
    Area { left, top, right: left + columns.step, bottom: top + rows.step }
  })
}

// A tick is a thin rectangle. A ring is a line as thick as a tick, and this is its middle.
pub type Mark = tick(Area) | ring(x: Int, y: Int, radius: Int)

pub const mark_thickness = 16

// A ring is cut just inside its line.
const ring_clearance = 20

// A tick stops this short of a cut, so that it doesn't show if the cut is a little off.
const clearance = 50
const tick_in_margin = 450

pub fn marks(paper: Paper, cut: Cut) -> List<Mark> {
  if cut is :circle(_) {
    radius = cut.width() / 2 + ring_clearance
    return boxes(paper, cut)
      .map(box => Mark.ring((box.left + box.right) / 2, (box.top + box.bottom) / 2, radius))
  }

  Grid { columns, rows } = grid_for(paper, cut)
  ticks(columns, rows).map(area => Mark.tick(area))
    + ticks(rows, columns).map(area => Mark.tick(Area {
      left: area.top,
      top: area.left,
      right: area.bottom,
      bottom: area.right,
    }))
}

// Upright ticks in line with each column's two cuts, above, between and below the rows.
fn ticks(columns: Run, rows: Run) -> List<Area> {
  var found = List<Area>()
  for gap in 0..=rows.count {
    top = rows.edge(gap) - if gap == 0 { tick_in_margin } else { bleed - clearance }
    bottom = rows.edge(gap) + if gap == rows.count { tick_in_margin } else { bleed - clearance }
    for column in 0..columns.count {
      for x in [columns.edge(column) + bleed, columns.edge(column + 1) - bleed] {
        found.push(Area {
          left: x - mark_thickness / 2,
          top,
          right: x + mark_thickness / 2,
          bottom,
        })
      }
    }
  }

  found
}
