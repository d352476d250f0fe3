import ./plan { Spot, Start }
import ./point { Point }

const two_patches = Plan {
  starts: [Start { at: Spot(-3000, 0) }, Start { at: Spot(3000, 0), tilt: 21 }],
}

// How far the cells' neighbors are from a whole cell's width away, as a sum of squares.
fn strain(foundation: Foundation) -> F64 {
  var total = 0.0
  for id in foundation.ground.near(Point(0, 0), 5000) {
    ring = ring_around(foundation, id) else panic("an inner cell has no ring")
    total += ring.triangles.sum(triangle => (triangle.a.distance(triangle.b) - 540.0).powi(2))
  }

  total
}

test "relaxing takes much of the strain out of a meeting line" {
  foundations = build(two_patches)
  expect strain(foundations[rounds]) < strain(foundations[0]) * 0.7
}

test "only cells by the meeting line move" {
  foundations = build(two_patches)
  var moved = 0
  for id, center in foundations[0].ground.centers {
    if foundations[rounds].ground.centers[id] == center { continue }
    moved += 1
    expect center.x.abs() < 3 * 540
  }

  expect moved > 60
}

test "a gap is plugged if it has room for the minimum size, and not otherwise" {
  // A square of four cells leaves 400 from its middle to each of them. The other three surround the
  // first.
  (squeeze, cells) = each((80, 8), (81, 7))
  var foundation = Foundation(Plan { ..two_patches, worker_width: 500, squeeze })
  places = [(400, 0), (0, 400), (-400, 0), (0, -400), (900, 0), (600, 450), (600, -450)]
  for (x, y) in places {
    expect foundation.add(Point(x, y), Site { patch: 0, width: 500, born: 0.0 })
  }

  plug_gaps(edit foundation)
  expect foundation.sites.size == cells
  expect foundation.ground.centers.has(Point(0, 0)) == (cells == 8)
}
