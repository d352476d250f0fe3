import math { tau }

// Lengths are whole hundredths of a millimeter. That makes every comparison exact, so two cells
// can't disagree about the wall between them.
pub const units_per_mm = 100
pub const farthest = 20_000

pub type Coordinate = Int where -farthest <= it <= farthest
pub type Length = Int where 0 <= it <= farthest

// The origin is the middle of the comb, and y points down.
pub data Point { x: Coordinate, y: Coordinate }

pub fn Point.new(x: Coordinate, y: Coordinate) -> Point { Point { x, y } }

pub fn Point.nearest(x: F64, y: F64) -> Point {
  Point(
    x.round().to_int_clamped(-farthest, farthest),
    y.round().to_int_clamped(-farthest, farthest),
  )
}

pub fn Point.distance_squared(self, other: Point) -> Int {
  (@x - other.x) * (@x - other.x) + (@y - other.y) * (@y - other.y)
}

pub fn Point.distance(self, other: Point) -> F64 { F64(@distance_squared(other)).sqrt() }

pub fn Point.is_closer_than(self, reach: Length, other: Point) -> Bool {
  // The rule about room is stated with this, so it's pinned to Pythagoras here.
  claim result
    == ((@x - other.x) * (@x - other.x) + (@y - other.y) * (@y - other.y) < reach * reach)
  claim if result {
    -reach < @x - other.x < reach and -reach < @y - other.y < reach
  }

  @distance_squared(other) < reach * reach
}

// Whether it's in the square that reaches this far from the origin.
pub fn Point.is_within(self, reach: Int) -> Bool { -reach <= @x <= reach and -reach <= @y <= reach }

// A number from 0 to 1 that looks random, but is always the same for a place and a `salt`.
pub fn Point.grain(self, salt: Int) -> F64 {
  wave =
    (F64(@x) * 12.9898 + F64(@y) * 78.233 + F64(salt) * 37.719).floor_mod(tau).sin() * 43758.5453
  wave - wave.floor()
}

// Twice the area of a triangle. It's positive if a, b and c run clockwise on the screen.
pub fn turn(a: Point, b: Point, c: Point) -> Int {
  (b.x - a.x) * (c.y - a.y) - (b.y - a.y) * (c.x - a.x)
}

expect Point(0, 0).distance(Point(300, -400)) == 500.0
expect Point(0, 0).is_closer_than(501, Point(300, -400))
expect not Point(0, 0).is_closer_than(500, Point(300, -400))
expect Point(-5, 5).is_within(5) and not Point(6, 0).is_within(5) and not Point(0, -6).is_within(5)
expect Point.nearest(1.6, -1.6) == Point(2, -2)
expect turn(Point(0, 0), Point(4, 0), Point(0, 3)) == 12
