// Finds the cells that share a wall with a cell. They're its neighbors in the Delaunay
// triangulation, where three cells meet if the circle through their centers has no other in it.
import ./foundation { Foundation }
import ./point { Point, turn }
import ./triangle { Triangle }

// A cell's neighbors, clockwise. There's a triangle for each one and the one after it.
pub data Ring { neighbors: List<Size> = [], triangles: List<Triangle> = [] }

pub fn Ring.corners(self) -> List<Point> { @triangles.map(triangle => triangle.corner()) }

// Returns none for a cell on the foundation's open edge, which isn't surrounded.
pub fn ring_around(foundation: Foundation, id: Size) -> Ring? {
  center = foundation.ground.centers[id]

  // The first search is enough for a cell that's nearly regular.
  for reach in [foundation.sites[id].width * 3 / 2, foundation.widest * 2, foundation.widest * 6] {
    ring = wrap(foundation.ground.centers, id, foundation.ground.near(center, reach)) else continue

    // A circle that pokes out of the search could have a center in it that wasn't found.
    if ring.triangles.all(triangle => center.is_closer_than(reach * 49 / 100, triangle.hollow())) {
      return ring
    }
  }

  none
}

// Walks once around a cell, from its nearest neighbor.
fn wrap(centers: [Point], id: Size, nearby: [Size]) -> Ring? {
  others = nearby.filter(other => other != id)
  first = try others.min_by(other => centers[id].distance_squared(centers[other]))
  var ring = Ring {}, neighbor = first
  for _ in others {
    next = try next_neighbor(centers, id, neighbor, others)
    ring.neighbors.push(neighbor)
    ring.triangles.push(Triangle { a: centers[id], b: centers[neighbor], c: centers[next] })
    if next == first { return ring }
    neighbor = next
  }

  none
}

fn next_neighbor(centers: [Point], id: Size, neighbor: Size, others: [Size]) -> Size? {
  var found: Size? = none
  for other in others {
    if turn(centers[id], centers[neighbor], centers[other]) <= 0 { continue }
    if found is some(best) and not displaces(centers, id, neighbor, best, other) { continue }
    found = other
  }

  found
}

// Whether `rival` has a better claim than `best` to the corner after `id` and its `neighbor`.
fn displaces(centers: [Point], id: Size, neighbor: Size, best: Size, rival: Size) -> Bool {
  triangle = Triangle { a: centers[id], b: centers[neighbor], c: centers[best] }
  depth = triangle.encloses(centers[rival])
  if depth != 0 { return depth > 0 }

  // All four are on one circle, so either pair of opposite cells could share a wall. It goes to
  // the pair that has the oldest cell, which gives the same answer whichever of the four asks.
  faces_cell = turn(centers[id], centers[rival], centers[best]) > 0
  if faces_cell {
    min(id, rival) < min(neighbor, best)
  } else {
    min(neighbor, rival) < min(id, best)
  }
}
