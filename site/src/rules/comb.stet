// A comb is a mesh that has been cut to an outline, as with a cookie cutter.
import ./cell { Cell, Side }
import ./mesh { Mesh }
import ./point { Point }
import ./polygon

pub data Comb {
  outline: List<Point>,
  // The cells that are entirely inside the outline. Only these are counted.
  whole: List<Cell>,
  // The cells that the outline passes through.
  cut: List<Cell>,
  meeting_walls: List<Side>,
}

type Placement = inside | crossed | outside

pub fn Comb.new(mesh: Mesh, take outline: List<Point>) -> Comb {
  var whole = List<Cell>(), cut = List<Cell>()
  for cell in mesh.cells {
    match placement(cell, outline) {
      :inside => whole.push(cell)
      :crossed => cut.push(cell)
      :outside => {}
    }
  }

  Comb { outline, whole, cut, meeting_walls: mesh.meeting_walls() }
}

fn placement(cell: Cell, outline: [Point]) -> Placement {
  inside = cell.corners.count(corner => polygon.contains(outline, corner))
  if 0 < inside < cell.corners.size { return :crossed }

  // A point of the outline, such as a heart's notch, can poke in between two corners.
  if polygon.crosses(cell.corners, outline) { return :crossed }
  if inside == 0 { :outside } else { :inside }
}

pub fn Comb.contains(self, point: Point) -> Bool { polygon.contains(@outline, point) }
