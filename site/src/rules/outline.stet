// The shapes that a comb can be cut to.
import json { Json }
import math { tau }
import ./plan { frame_reach }
import ./point { Point, units_per_mm }

pub table Outline | label: Str {
  hexagon         | "Hexagon"
  round           | "Round"
  heart           | "Heart"
  drop            | "Drop"
  skep            | "Skep"
  jar             | "Jar"
  wild            | "Wild"
  frame           | "Frame"
}

pub Outline is Json

// The outline as a polygon, clockwise.
pub fn Outline.corners(self) -> List<Point> {
  match self {
    :hexagon => mirrored([
      (0, -65), (5, -62), (51, -35), (56, -32), (56, -26), (56, 26), (56, 32), (51, 35), (5, 62),
      (0, 65),
    ])
    :round => circle()
    :heart => mirrored([
      (0, -35), (0, -35), (12, -58), (46, -60), (66, -36), (61, -2), (32, 32), (0, 60), (0, 60),
    ])
    :drop => mirrored([(0, -65), (0, -65), (16, -42), (44, -12), (53, 20), (43, 52), (16, 65)])
    :skep => skep()
    :jar => mirrored([
      (32, -63), (39, -63), (39, -51), (33, -50), (33, -50), (33, -43), (52, -34), (57, -6),
      (56, 30), (49, 63), (28, 63),
    ])
    :wild => mirrored([(54, -60), (62, -60), (63, -50), (65, -20), (54, 22), (32, 54), (10, 64)])
    :frame => mirrored([(58, -48), (65, -48), (65, -41), (65, 41), (65, 48), (58, 48)])
  }
}

fn circle() -> List<Point> {
  corners = 120
  radius = F64(frame_reach - 2 * units_per_mm)
  List.filled_by(corners, i => {
    angle = tau * F64(i) / F64(corners)
    Point.nearest(radius * angle.cos(), radius * angle.sin())
  })
}

// A straw hive is a dome of coils, and each one bulges out between the seams above and below it.
fn skep() -> List<Point> {
  seams = [(18, -54), (35, -42), (46, -28), (53, -12), (57, 5), (59, 22), (59, 40), (58, 58)]
  var guides: List<(Int, Int)> = [(13, -61)]
  for i in 1..seams.size {
    (above, below) = (seams[i - 1], seams[i])
    guides += [above, above, ((above.0 + below.0) / 2 + 3, above.1 + 1), (below.0 + 3, below.1 - 4)]
  }

  mirrored(guides + [(58, 58), (50, 58)])
}

// A smooth shape from the guide points of its right half, which are in millimeters. The curve
// rounds off each point, unless that's given twice.
fn mirrored(right: [(Int, Int)]) -> List<Point> {
  left = right.reversed().filter(((x, _)) => x != 0).map(((x, y)) => (-x, y))
  var corners = (right + left).map(((x, y)) => Point(x * units_per_mm, y * units_per_mm))
  for _ in 0..3 { corners = cut_corners(corners) }
  corners
}

// One step of Chaikin's smoothing, which keeps the middle half of each side.
fn cut_corners(corners: [Point]) -> List<Point> {
  var smoother = List<Point>()
  for i, from in corners {
    to = corners[(i + 1) % corners.size]
    smoother.push(Point((3 * from.x + to.x) / 4, (3 * from.y + to.y) / 4))
    smoother.push(Point((from.x + 3 * to.x) / 4, (from.y + 3 * to.y) / 4))
  }

  smoother
}

test "every outline fits in the frame, and clear of the frame's corners" {
  for outline in Outline.all {
    for corner in outline.corners() {
      expect corner.is_within(frame_reach)
      expect min(corner.x.abs(), corner.y.abs()) <= 60 * units_per_mm
    }
  }
}
