import ./foundation { Site }
import ./growth { grow }
import ./plan { Plan, Spot, Start }

fn foundation_of(centers: [Point]) -> Foundation {
  var foundation = Foundation(Plan { starts: [Start { at: Spot(0, 0) }] })
  for center in centers {
    expect foundation.add(center, Site { patch: 0, width: 540, born: 0.0 })
  }

  foundation
}

test "a cell on the edge has no ring, and one that's surrounded has a clockwise one" {
  foundation = foundation_of([Point(0, 0), Point(500, 0), Point(-300, -500), Point(-300, 500)])
  expect ring_around(foundation, 0)?.neighbors == [1, 3, 2]
  expect ring_around(foundation, 1) is none
}

test "in a square grid, where every corner is a tie, neighbors still agree" {
  stride = each(1, 5, 11, 30)
  places = List.filled_by(49, i => i * stride % 49)
  foundation = foundation_of(places.map(place => Point(place % 7 * 500, place / 7 * 500)))
  rings = List.filled_by(49, id => ring_around(foundation, id))
  expect rings.count(ring => ring is not none) == 25
  for id, found in rings {
    ring = found else continue
    for neighbor in ring.neighbors {
      if rings[neighbor] is some(other) { expect other.neighbors.has(id) }
    }
  }
}

test "no center is inside the circle of any corner" {
  foundation = grow(Plan {
    starts: [Start { at: Spot(-2000, 0) }, Start { at: Spot(2000, 300), tilt: 23, size: :drone }],
  })

  for id in foundation.ground.near(Point(0, 0), 3000) {
    ring = ring_around(foundation, id) else panic("an inner cell has no ring")
    for triangle in ring.triangles {
      expect foundation.ground.centers.all(center => triangle.encloses(center) <= 0)
    }
  }
}
