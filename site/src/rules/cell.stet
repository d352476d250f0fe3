import ./foundation { Site }
import ./plan { frame_reach }
import ./point { Point }
import ./polygon

// One face of a wall. A cell's sides run clockwise, so its neighbor has the same one reversed.
pub data Side { from: Point, to: Point }

pub fn Side.reversed(self) -> Side { Side { from: @to, to: @from } }

// Every outline fits in the frame, so the inner walls include all that a picture can show.
pub fn Side.is_inner(self) -> Bool { @from.is_within(frame_reach) or @to.is_within(frame_reach) }

pub data Cell { site: Site, center: Point, corners: List<Point>, sides: List<Side> }
  where run_around(sides, corners)

// The sides that are counted are just those of the closed shape that's drawn.
fn run_around(sides: [Side], corners: [Point]) -> Bool {
  if sides.size != corners.size { return false }
  for i, side in sides {
    if side.from != corners[i] or side.to != corners[if i + 1 < corners.size { i + 1 } else { 0 }] {
      return false
    }
  }

  true
}

pub fn Cell.new(site: Site, center: Point, take corners: List<Point>) -> Cell {
  claim result.center == center
  claim result.corners == corners and run_around(result.sides, corners)

  sides = List.filled_by(corners.size, i => Side {
    from: corners[i],
    to: corners[(i + 1) % corners.size],
  })

  Cell { site, center, corners, sides }
}

pub spec fn Cell.has_wall(self, wall: Side) -> Bool {
  @sides.has(wall) or @sides.has(wall.reversed())
}

pub proof fn Cell.has_ends_of(self, wall: Side) {
  claim if @has_wall(wall) { @corners.has(wall.from) and @corners.has(wall.to) }
}

pub fn Cell.contains(self, point: Point) -> Bool { polygon.contains(@corners, point) }
