// Three cells meet at each corner of a comb, and their centers make a triangle.
import ./point { Point, turn }

// The centers run clockwise.
pub data Triangle { a: Point, b: Point, c: Point }

// Positive if a point is inside the circle through the three centers, and zero if it's on it.
pub fn Triangle.encloses(self, point: Point) -> Int {
  point.distance_squared(@a) * turn(point, @b, @c)
    + point.distance_squared(@b) * turn(point, @c, @a)
    + point.distance_squared(@c) * turn(point, @a, @b)
}

// The place that's equally far from all three, which is where a gap between them is widest. The
// sums are exact, so it doesn't matter which of the three comes first.
pub fn Triangle.hollow(self) -> Point {
  (to_b, to_c) = (@a.distance_squared(@b), @a.distance_squared(@c))
  scale = 2 * turn(@a, @b, @c)
  x = @a.x + rounded_quotient(to_b * (@c.y - @a.y) - to_c * (@b.y - @a.y), scale)
  y = @a.y + rounded_quotient(to_c * (@b.x - @a.x) - to_b * (@c.x - @a.x), scale)
  Point.nearest(F64(x), F64(y))
}

fn rounded_quotient(a: Int, b: Int) -> Int { (a + b / 2).floor_div(b) }

// Where the three cells' walls meet. At the hollow itself, some walls would be too short to see,
// and a cell with seven sides would look like a hexagon. So the corner is drawn a quarter of the
// way toward the triangle's middle. That can leave a cell about a twelfth under the minimum, and
// more would pinch it further. In a regular patch, the hollow and the middle are the same place.
pub fn Triangle.corner(self) -> Point {
  hollow = @hollow()
  (middle_x, middle_y) = (F64(@a.x + @b.x + @c.x) / 3.0, F64(@a.y + @b.y + @c.y) / 3.0)
  Point.nearest(0.75 * F64(hollow.x) + 0.25 * middle_x, 0.75 * F64(hollow.y) + 0.25 * middle_y)
}

test "a right triangle's hollow is the middle of its long side" {
  triangle = Triangle { a: Point(0, 0), b: Point(600, 0), c: Point(0, 1200) }
  expect triangle.hollow() == Point(300, 600)
  expect triangle.corner() == Point(275, 550)
  expect triangle.encloses(Point(600, 1199)) > 0
  expect triangle.encloses(Point(600, 1200)) == 0
  expect triangle.encloses(Point(600, 1201)) < 0
}

test "all three cells agree on their corner" (a: Point, b: Point, c: Point) {
  if turn(a, b, c) <= 0 { return }
  expect Triangle { a, b, c }.corner() == Triangle { a: b, b: c, c: a }.corner()
}
