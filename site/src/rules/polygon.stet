// A polygon is a list of its corners, in order.
import ./point { Point, turn }

// The point that it would balance on. It has to have some area.
pub fn centroid(corners: [Point]) -> Point {
  var area = 0, x = 0, y = 0
  for i in 2..corners.size {
    (a, b, c) = (corners[0], corners[i - 1], corners[i])
    weight = turn(a, b, c)
    area += weight
    x += weight * (a.x + b.x + c.x)
    y += weight * (a.y + b.y + c.y)
  }

  Point.nearest(F64(x) / F64(3 * area), F64(y) / F64(3 * area))
}

// A point is inside if a ray from it crosses an odd number of sides. One that's right on the wall
// between two polygons is in just one of them.
pub fn contains(corners: [Point], point: Point) -> Bool {
  var is_inside = false
  var from = corners.last() else return false
  for to in corners {
    if (from.y > point.y) != (to.y > point.y) {
      side = turn(from, to, point)
      if side != 0 and (side > 0) == (to.y > from.y) { is_inside = not is_inside }
    }

    from = to
  }

  is_inside
}

// A point that's right on a side isn't outside, though `contains` may leave it out.
pub fn is_outside(corners: [Point], point: Point) -> Bool {
  for i, from in corners {
    if is_between(from, corners[(i + 1) % corners.size], point) { return false }
  }

  not contains(corners, point)
}

fn is_between(a: Point, b: Point, point: Point) -> Bool {
  turn(a, b, point) == 0
    and min(a.x, b.x) <= point.x <= max(a.x, b.x)
    and min(a.y, b.y) <= point.y <= max(a.y, b.y)
}

// Whether a side of a small polygon crosses a side of a large one.
pub fn crosses(small: [Point], large: [Point]) -> Bool {
  heights = small.map(corner => corner.y)
  (some(top), some(bottom)) = (heights.min(), heights.max()) else return false
  for i, a in large {
    b = large[(i + 1) % large.size]
    if max(a.y, b.y) < top or min(a.y, b.y) > bottom { continue }
    for j, c in small {
      d = small[(j + 1) % small.size]
      if separates(a, b, c, d) and separates(c, d, a, b) { return true }
    }
  }

  false
}

// Whether the line through a and b has c on one side and d on the other.
fn separates(a: Point, b: Point, c: Point, d: Point) -> Bool {
  (turn(a, b, c) > 0) != (turn(a, b, d) > 0)
}

test "an L-shaped polygon balances off its middle, and doesn't hold its notch" {
  corners = [
    Point(0, 0), Point(60, 0), Point(60, 60), Point(120, 60), Point(120, 120), Point(0, 120),
  ]
  expect centroid(corners) == Point(50, 70)
  expect contains(corners, Point(30, 60)) and contains(corners, Point(100, 100))
  expect not contains(corners, Point(100, 30)) and not contains(corners, Point(-1, 60))
}

test "just the points beyond a polygon's sides are outside it, and none that's on one" {
  corners = [Point(0, 0), Point(3, 0), Point(3, 3), Point(6, 3), Point(6, 6), Point(3, 6)]
  for x in -1..=7 {
    for y in -1..=7 {
      is_held = 0 <= y <= 6 and y <= 2 * x and x <= if y < 3 { 3 } else { 6 }
      expect is_outside(corners, Point(x, y)) == not is_held
    }
  }
}
