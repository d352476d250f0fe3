// A comb is a mesh that has been cut to an outline, as with a cookie cutter.
import ./cell { Cell, Side }
import ./mesh { Mesh, are_apart }
import ./plan { frame_reach }
import ./point { Length, Point }
import ./polygon

pub data Comb {
  outline: List<Point>,
  // The cells that are entirely inside the outline. Only these are counted.
  whole: List<Cell>,
  // The cells that the outline passes through.
  cut: List<Cell>,
  meeting_walls: List<Side>,
}

type Containment = inside | crossed | outside

pub fn Comb.new(mesh: Mesh, take outline: List<Point>) -> Comb {
  claim result.outline == outline
  claim is_cut_from(mesh.cells, result.whole + result.cut, outline)
  claim every cell in result.whole {
    cell.corners.all(corner => polygon.contains(outline, corner))
  }

  claim has_two_cells_to_a_wall(result.whole + result.cut, outline)
  claim every least_width: Length {
    if are_apart(mesh.cells, least_width) { are_apart(result.whole + result.cut, least_width) }
  }

  var whole = List<Cell>(), cut = List<Cell>()
  for id, cell in mesh.cells {
    invariant identical(whole, those_that_are(mesh.cells[..id], outline, :inside))
    invariant identical(cut, those_that_are(mesh.cells[..id], outline, :crossed))

    match containment(cell, outline) {
      :inside => whole.push(cell)
      :crossed => cut.push(cell)
      :outside => {}
    }
  }

  prove identical(whole + cut, kept(mesh.cells, outline))
  proof cutting_keeps_cells(mesh.cells, outline)
  proof cutting_keeps_walls(mesh, outline)
  prove every least_width: Length {
    if are_apart(mesh.cells, least_width) { are_apart(kept(mesh.cells, outline), least_width) }
  } by {
    cutting_keeps_room(mesh.cells, outline, least_width)
  }

  Comb { outline, whole, cut, meeting_walls: mesh.meeting_walls() }
}

// An outline with no cells in it.
pub fn Comb.bare(take outline: List<Point>) -> Comb {
  Comb { outline, whole: [], cut: [], meeting_walls: [] }
}

// No cell is made up, and none that has a corner in the outline is lost.
pub spec fn is_cut_from(cells: [Cell], drawn: [Cell], outline: [Point]) -> Bool {
  (every cell in drawn {
    any other in cells { identical(cell, other) }
  })
    and every cell in cells {
      if cell.corners.any(corner => polygon.contains(outline, corner)) {
        any other in drawn { identical(cell, other) }
      }
    }
}

// Each wall with an end in the outline belongs to exactly two of the cells that are drawn.
pub spec fn has_two_cells_to_a_wall(drawn: [Cell], outline: [Point]) -> Bool {
  every cell in drawn {
    every side in cell.sides {
      if is_shown(side, outline) { drawn.count(other => other.has_wall(side)) == 2 }
    }
  }
}

// It's only tested that each outline is in the frame, so this has to ask for both.
spec fn is_shown(wall: Side, outline: [Point]) -> Bool {
  is_in_both(wall.from, outline) or is_in_both(wall.to, outline)
}

spec fn is_in_both(point: Point, outline: [Point]) -> Bool {
  point.is_within(frame_reach) and polygon.contains(outline, point)
}

fn containment(cell: Cell, outline: [Point]) -> Containment {
  claim if cell.corners.any(corner => polygon.contains(outline, corner)) { result != :outside }
  claim if result == :inside {
    cell.corners.all(corner => polygon.contains(outline, corner))
  }

  inside = cell.corners.count(corner => polygon.contains(outline, corner))
  if 0 < inside < cell.corners.size { return :crossed }

  // A point of the outline, such as a heart's notch, can poke in between two corners.
  if polygon.crosses(cell.corners, outline) { return :crossed }
  if inside == 0 { :outside } else { :inside }
}

pub fn Comb.contains(self, point: Point) -> Bool { polygon.contains(@outline, point) }

// The rest of this file is the proof that cutting keeps the mesh's rules.

spec fn those_that_are(cells: [Cell], outline: [Point], wanted: Containment) -> [Cell] {
  cells.filter(cell => containment(cell, outline) == wanted)
}

spec fn kept(cells: [Cell], outline: [Point]) -> [Cell] {
  those_that_are(cells, outline, :inside) + those_that_are(cells, outline, :crossed)
}

proof fn cutting_keeps_cells(cells: [Cell], outline: [Point]) {
  claim is_cut_from(cells, kept(cells, outline), outline)
}

proof fn cutting_keeps_walls(mesh: Mesh, outline: [Point]) {
  claim has_two_cells_to_a_wall(kept(mesh.cells, outline), outline)

  mesh.counts_two_to_a_wall()
  cutting_keeps_cells(mesh.cells, outline)
  prove every wall: Side {
    if is_shown(wall, outline) {
      kept(mesh.cells, outline).count(cell => cell.has_wall(wall))
        == mesh.cells.count(cell => cell.has_wall(wall))
    }
  } by {
    cutting_keeps_owners(mesh.cells, outline, wall)
  }
}

// A cell that has a wall has both its ends as corners, so it isn't outside.
proof fn cutting_keeps_owners(cells: [Cell], outline: [Point], wall: Side) {
  claim if is_shown(wall, outline) {
    kept(cells, outline).count(cell => cell.has_wall(wall))
      == cells.count(cell => cell.has_wall(wall))
  }

  if cells.size > 0 {
    cutting_keeps_owners(cells[..cells.size - 1], outline, wall)
    cells[cells.size - 1].has_ends_of(wall)
  }
}

proof fn cutting_keeps_room(cells: [Cell], outline: [Point], least_width: Length) {
  claim if are_apart(cells, least_width) { are_apart(kept(cells, outline), least_width) }
}
