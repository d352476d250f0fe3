import ./plan { Spot, Start }
import ./point { Point }

const two_patches = Plan {
  starts: [Start { at: Spot(-3000, 0) }, Start { at: Spot(3000, 0), tilt: 21 }],
}

// How far the cells' neighbors are from a whole cell's width away, as a sum of squares.
fn strain(sheet: Sheet) -> F64 {
  var total = 0.0
  for id in sheet.ground.near(Point(0, 0), 5000) {
    ring = ring_around(sheet, id) else panic("an inner cell has no ring")
    total += ring.triangles.sum(triangle => (triangle.a.distance(triangle.b) - 540.0).powi(2))
  }

  total
}

test "relaxing takes much of the strain out of a meeting line" {
  sheets = build(two_patches)
  expect strain(sheets[rounds]) < strain(sheets[0]) * 0.7
}

test "only cells by the meeting line move" {
  sheets = build(two_patches)
  var moved = 0
  for id, center in sheets[0].ground.centers {
    if sheets[rounds].ground.centers[id] == center { continue }
    moved += 1
    expect center.x.abs() < 3 * 540
  }

  expect moved > 60
}

test "a gap is plugged if it has room for the minimum size, and not otherwise" {
  // A square of four cells leaves 400 from its middle to each of them. The other three surround the
  // first.
  (squeeze, cells) = each((80, 8), (81, 7))
  var sheet = Sheet(Plan { ..two_patches, worker_width: 500, squeeze })
  places = [(400, 0), (0, 400), (-400, 0), (0, -400), (900, 0), (600, 450), (600, -450)]
  for (x, y) in places {
    expect sheet.add(Point(x, y), Site { patch: 0, width: 500, born: 0.0 })
  }

  plug_gaps(edit sheet)
  expect sheet.sites.size == cells
  expect sheet.ground.centers.has(Point(0, 0)) == (cells == 8)
}
