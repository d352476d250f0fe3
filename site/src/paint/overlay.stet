// Marks the odd cells and the meeting lines.
import browser
import ../rules/cell { Cell, Side }
import ../rules/census { Shape }
import ../rules/design { MarkStyle }
import ../rules/polygon
import ./cells { paint_gilded }
import ./pen { Color, Pen, add_polygon }

// The page's key uses these. A gold mark glows, so its color here is the one near its middle.
// Hexagons are never marked, so theirs is just the color of honey.
pub table color_of(shape: Shape, style: MarkStyle) -> Literal {
  :six   | _         => "#f2a91f"
  :five  | :numbered => "#0f7f8c"
  :seven | :numbered => "#8e2a6e"
  :rare  | :numbered => "#2b3a8f"
  :five  | :gold     => "#ffefad"
  :seven | :gold     => "#b04f00"
  :rare  | :gold     => "#502306"
}

const chalk = "#fff8e6"
const dark_wax = "#4a1c02"

// Pale gold, honey, deep amber and treacle.
table gold_of(shape: Shape) -> Color {
  :five  => Color(48.0, 100.0, 82.0)
  :six   => Color(39.0, 89.0, 54.0)
  :seven => Color(24.0, 100.0, 28.0)
  :rare  => Color(22.0, 85.0, 11.0)
}

pub fn mark_odd_cells(pen: Pen, cells: [Cell], style: MarkStyle) {
  pen.line_width = 34
  for cell in census.odd_cells(cells) {
    pen.begin_path()
    add_polygon(pen, cell.corners)
    match style {
      :numbered => number(pen, cell)
      :gold => gild(pen, cell)
    }
  }
}

// This and `gild` take the cell's shape from the pen's path.
fn number(pen: Pen, cell: Cell) {
  pen.fill_style = color_of(census.shape_of(cell), :numbered)
  pen.fill()
  pen.stroke_style = chalk
  pen.stroke()

  middle = polygon.centroid(cell.corners)
  size = 140 + cell.site.width * 3 / 10
  pen.font = "bold {size}px system-ui, sans-serif"
  pen.text_align = :center
  pen.text_baseline = :alphabetic
  pen.fill_style = chalk
  pen.fill_text("{cell.sides.size}", middle.x, middle.y + size * 36 / 100)
}

// The dark wall sets the mark off from honey, and the bright edge inside it from brood and pollen.
// The marks go over the lamplight, so that a shade means the same all across the comb.
fn gild(pen: Pen, cell: Cell) {
  pen.fill_style = dark_wax
  pen.fill()
  pen.stroke_style = dark_wax
  pen.stroke()

  // A squeezed cell's gleam would reach into its neighbor.
  pen.save()
  pen.clip()
  paint_gilded(pen, cell, gold_of(census.shape_of(cell)))
  pen.restore()
}

pub fn trace_meeting_lines(pen: Pen, walls: [Side]) {
  pen.begin_path()
  for wall in walls {
    pen.move_to(wall.from.x, wall.from.y)
    pen.line_to(wall.to.x, wall.to.y)
  }

  for (color, width) in [("#3a1602", 150), (chalk, 70)] {
    pen.stroke_style = color
    pen.line_width = width
    pen.stroke()
  }
}
