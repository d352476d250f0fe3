// Marks the odd cells and the meeting lines.
import browser
import ../rules/cell { Cell, Side }
import ../rules/census { Shape }
import ../rules/polygon
import ./pen { Pen, add_polygon }

// The page's key uses these too. Hexagons are never marked, so theirs is just the color of honey.
pub table color_of(shape: Shape) -> Literal {
  :five  => "#0f7f8c"
  :six   => "#f2a91f"
  :seven => "#8e2a6e"
  :rare  => "#2b3a8f"
}

const chalk = "#fff8e6"

pub fn mark_odd_cells(pen: Pen, cells: [Cell]) {
  pen.text_align = :center
  pen.text_baseline = :alphabetic
  pen.stroke_style = chalk
  pen.line_width = 34
  for cell in census.odd_cells(cells) {
    pen.begin_path()
    add_polygon(pen, cell.corners)
    pen.fill_style = color_of(census.shape_of(cell))
    pen.fill()
    pen.stroke()

    middle = polygon.centroid(cell.corners)
    size = 140 + cell.site.width * 3 / 10
    pen.font = "bold {size}px system-ui, sans-serif"
    pen.fill_style = chalk
    pen.fill_text("{cell.sides.size}", middle.x, middle.y + size * 36 / 100)
  }
}

pub fn trace_meeting_lines(pen: Pen, walls: [Side]) {
  pen.begin_path()
  for wall in walls {
    pen.move_to(wall.from.x, wall.from.y)
    pen.line_to(wall.to.x, wall.to.y)
  }

  for (color, width) in [("#3a1602", 150), (chalk, 70)] {
    pen.stroke_style = color
    pen.line_width = width
    pen.stroke()
  }
}
