// A mesh is the cells of a comb with their walls. The geometry proposes each cell by itself, and
// they only become a mesh if they're found to fit together.
import ./cell { Cell, Side }
import ./foundation { Foundation }
import ./neighbors { ring_around }
import ./plan { frame_reach }
import ./point { Length }

pub type Mesh { pub readonly cells: List<Cell>, owners: Map<Side, Size> }
  // Every inner wall belongs to exactly two cells.
  claim every id, cell in @cells {
    every side in cell.sides { has_two_owners_if_inner(@cells, id, side) }
  }
  // That rule isn't kept just by having no walls.
  claim @cells.any(cell => cell.sides.any(side => side.is_inner()))
  claim are_owners(@owners, @cells)

spec fn has_two_owners_if_inner(cells: [Cell], id: Int, side: Side) -> Bool {
  not side.is_inner() or any other in 0..cells.size { are_only_owners(cells, side, id, other) }
}

spec fn are_only_owners(cells: [Cell], wall: Side, first: Int, second: Int) -> Bool {
  first != second
    and every id, cell in cells { cell.has_wall(wall) == (id == first or id == second) }
}

// The same rule, as a count.
pub proof fn Mesh.counts_two_to_a_wall(self) {
  claim every cell in @cells {
    every side in cell.sides {
      if side.is_inner() { @cells.count(other => other.has_wall(side)) == 2 }
    }
  }
}

spec fn are_owners(owners: Map<Side, Size>, cells: [Cell]) -> Bool {
  (every id, cell in cells {
    every side in cell.sides { owners.get(side) == id }
  }) and every side, id in owners { id < cells.size and cells[id].sides.has(side) }
}

// Raises the walls of all the cells that reach into the frame. Returns none if a cell in the frame
// isn't surrounded, or if the cells don't fit together.
pub fn Mesh.of(foundation: Foundation) -> Mesh? {
  claim if result is some(mesh) { are_raised_from(foundation, mesh.cells) }

  join(try raise_cells(foundation))
}

// Each center in the frame has its cell, no cell is made up, and none is there twice.
pub spec fn are_raised_from(foundation: Foundation, cells: [Cell]) -> Bool {
  (every center in foundation.ground.centers {
    if center.is_within(frame_reach) {
      any cell in cells { cell.center == center }
    }
  })
    and (every cell in cells { foundation.ground.centers.has(cell.center) })
    and are_apart(cells, foundation.ground.least_width)
}

pub spec fn are_apart(cells: [Cell], least_width: Length) -> Bool {
  every i, a in cells {
    every j, b in cells { i == j or not a.center.is_closer_than(least_width, b.center) }
  }
}

fn raise_cells(foundation: Foundation) -> List<Cell>? {
  claim if result is some(raised) { are_raised_from(foundation, raised) }

  var cells = List<Cell>()
  for id, center in foundation.ground.centers {
    invariant every cell in cells {
      any earlier in 0..id { foundation.ground.centers[earlier] == cell.center }
    }

    invariant are_apart(cells, foundation.ground.least_width)

    if not foundation.is_near_frame(id) { continue }
    is_in_frame = center.is_within(frame_reach)
    ring = ring_around(foundation, id) else {
      if is_in_frame { return none }

      // If this one reaches into the frame, `join` finds a wall there with only one cell.
      continue
    }

    corners = ring.corners()
    if is_in_frame or corners.any(corner => corner.is_within(frame_reach)) {
      cells.push(Cell(foundation.sites[id], center, corners))
    }
  }

  cells
}

// Returns none unless there are inner walls, and each has exactly one cell on each face.
fn join(take cells: List<Cell>) -> Mesh? {
  claim if result is some(mesh) { identical(mesh.cells, cells) }

  if not cells.any(cell => cell.sides.any(side => side.is_inner())) { return none }
  owners = try find_owners(cells)
  for id, cell in cells {
    if not cell.sides.all(side => is_matched(cells, owners, id, side)) { return none }
  }

  Mesh { cells, owners }
}

fn is_matched(cells: [Cell], owners: Map<Side, Size>, id: Int, side: Side) -> Bool {
  claim if result and are_owners(owners, cells) and owners.get(side) == id {
    has_two_owners_if_inner(cells, id, side)
  }

  if not side.is_inner() { return true }
  other = owners.get(side.reversed()) else return false
  prove if other != id and are_owners(owners, cells) and owners.get(side) == id {
    are_only_owners(cells, side, id, other)
  }

  other != id
}

// Returns none if a side has two owners.
fn find_owners(cells: [Cell]) -> Map<Side, Size>? {
  claim if result is some(found) { are_owners(found, cells) }

  var owners = Map<Side, Size>()
  for id, cell in cells {
    for side in cell.sides {
      if owners.has(side) { return none }
      owners[side] = id
    }
  }

  owners
}

// The walls that have a different patch on each face, once each.
pub fn Mesh.meeting_walls(self) -> List<Side> {
  var walls = List<Side>()
  for cell in @cells {
    for side in cell.sides {
      other = @owners.get(side.reversed()) else continue
      if cell.site.patch < @cells[other].site.patch { walls.push(side) }
    }
  }

  walls
}
