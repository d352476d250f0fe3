// A mesh is the cells of a comb with their walls. The geometry proposes each cell by itself, and
// they only become a mesh if they're found to fit together.
import ./cell { Cell, Side }
import ./neighbors { ring_around }
import ./plan { frame_reach }
import ./sheet { Sheet }

pub type Mesh { pub readonly cells: List<Cell>, owners: Map<Side, Size> }
  // Every inner wall belongs to exactly two cells.
  claim every id, cell in @cells {
    every side in cell.sides { has_two_owners_if_inner(@cells, id, side) }
  }
  claim are_owners(@owners, @cells)

spec fn has_two_owners_if_inner(cells: [Cell], id: Int, side: Side) -> Bool {
  not side.is_inner() or any other in 0..cells.size { are_only_owners(cells, side, id, other) }
}

spec fn are_only_owners(cells: [Cell], wall: Side, first: Int, second: Int) -> Bool {
  first != second and every id, cell in cells {
    (cell.sides.has(wall) or cell.sides.has(wall.reversed())) == (id == first or id == second)
  }
}

spec fn are_owners(owners: Map<Side, Size>, cells: [Cell]) -> Bool {
  (every id, cell in cells {
    every side in cell.sides { owners.get(side) == id }
  }) and every side, id in owners { id < cells.size and cells[id].sides.has(side) }
}

// Raises the walls of all the cells that reach into the frame.
pub fn Mesh.of(sheet: Sheet) -> Mesh {
  var cells = List<Cell>()
  for id, center in sheet.ground.centers {
    if not sheet.is_near_frame(id) { continue }
    corners = (ring_around(sheet, id) else continue).corners()
    if corners.any(corner => corner.is_within(frame_reach)) {
      cells.push(Cell(sheet.sites[id], center, corners))
    }
  }

  join(cells) else panic("the cells' walls don't match up")
}

// Returns none if some inner wall doesn't have exactly one cell on each face.
fn join(take cells: List<Cell>) -> Mesh? {
  claim if result is some(mesh) { identical(mesh.cells, cells) }

  owners = try find_owners(cells)
  for id, cell in cells {
    if not cell.sides.all(side => is_matched(cells, owners, id, side)) { return none }
  }

  Mesh { cells, owners }
}

fn is_matched(cells: [Cell], owners: Map<Side, Size>, id: Int, side: Side) -> Bool {
  claim if result and are_owners(owners, cells) and owners.get(side) == id {
    has_two_owners_if_inner(cells, id, side)
  }

  if not side.is_inner() { return true }
  other = owners.get(side.reversed()) else return false
  prove if other != id and are_owners(owners, cells) and owners.get(side) == id {
    are_only_owners(cells, side, id, other)
  }

  other != id
}

// Returns none if a side has two owners.
fn find_owners(cells: [Cell]) -> Map<Side, Size>? {
  claim if result is some(found) { are_owners(found, cells) }

  var owners = Map<Side, Size>()
  for id, cell in cells {
    for side in cell.sides {
      if owners.has(side) { return none }
      owners[side] = id
    }
  }

  owners
}

// The walls that have a different patch on each face, once each.
pub fn Mesh.meeting_walls(self) -> List<Side> {
  var walls = List<Side>()
  for cell in @cells {
    for side in cell.sides {
      other = @owners.get(side.reversed()) else continue
      if cell.site.patch < @cells[other].site.patch { walls.push(side) }
    }
  }

  walls
}
