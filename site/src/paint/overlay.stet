// Marks the odd cells and the meeting lines.
import browser
import ../rules/cell { Cell, Side }
import ../rules/census { Shape }
import ../rules/design { MarkStyle }
import ../rules/polygon
import ./cells { paint_gilded }
import ./pen { Color, Pen, add_polygon }

const chalk = "#fff8e6"
const dark_wax = "#4a1c02"
const honey = "#f2a91f"

// How a shape is marked in each style. A gold mark glows, so the page's key shows it by
// `flat_gold`, which is the color near its middle.
data Mark { numbered: Literal, gold: Color, flat_gold: Literal }

// The golds are pale gold, deep amber and treacle. A hexagon is never marked.
table mark_of(shape: Shape) -> Mark? {
  :five  => Mark { numbered: "#0f7f8c", gold: Color(48.0, 100.0, 82.0), flat_gold: "#ffefad" }
  :six   => none
  :seven => Mark { numbered: "#8e2a6e", gold: Color(24.0, 100.0, 28.0), flat_gold: "#b04f00" }
  :rare  => Mark { numbered: "#2b3a8f", gold: Color(22.0, 85.0, 11.0), flat_gold: "#502306" }
}

pub fn swatch_color(shape: Shape, style: MarkStyle) -> Literal {
  mark = mark_of(shape) else return honey
  match style {
    :numbered => mark.numbered
    :gold => mark.flat_gold
  }
}

pub fn mark_odd_cells(pen: Pen, cells: [Cell], style: MarkStyle) {
  pen.line_width = 34
  for cell in census.odd_cells(cells) {
    mark = mark_of(census.shape_of(cell)) else panic("a hexagon isn't an odd cell")
    pen.begin_path()
    add_polygon(pen, cell.corners)
    match style {
      :numbered => number(pen, cell, mark.numbered)
      :gold => gild(pen, cell, mark.gold)
    }
  }
}

// This and `gild` take the cell's shape from the pen's path.
fn number(pen: Pen, cell: Cell, color: Str) {
  pen.fill_style = color
  pen.fill()
  pen.stroke_style = chalk
  pen.stroke()

  middle = polygon.centroid(cell.corners)
  size = 140 + cell.site.width * 3 / 10
  pen.font = "bold {size}px system-ui, sans-serif"
  pen.text_align = :center
  pen.text_baseline = :alphabetic
  pen.fill_style = chalk
  pen.fill_text("{cell.sides.size}", middle.x, middle.y + size * 36 / 100)
}

// The dark wall sets the mark off from honey, and the bright edge inside it from brood and pollen.
// The marks go over the lamplight, so that a shade means the same all across the comb.
fn gild(pen: Pen, cell: Cell, gold: Color) {
  pen.fill_style = dark_wax
  pen.fill()
  pen.stroke_style = dark_wax
  pen.stroke()

  // A squeezed cell's gleam would reach into its neighbor.
  pen.save()
  pen.clip()
  paint_gilded(pen, cell, gold)
  pen.restore()
}

pub fn trace_meeting_lines(pen: Pen, walls: [Side]) {
  pen.begin_path()
  for wall in walls {
    pen.move_to(wall.from.x, wall.from.y)
    pen.line_to(wall.to.x, wall.to.y)
  }

  for (color, width) in [("#3a1602", 150), (chalk, 70)] {
    pen.stroke_style = color
    pen.line_width = width
    pen.stroke()
  }
}
