import ./plan { Spot }

fn centers_around(foundation: Foundation, at: Point, reach: Length) -> List<(Int, Int)> {
  centers = foundation.ground.near(at, reach).map(id => foundation.ground.centers[id])
  centers.map(center => (Int(center.x), Int(center.y))).sorted()
}

test "a start is ringed by six cells, a cell's width away" {
  foundation = grow(Plan { starts: [Start { at: Spot(1000, 0) }], worker_width: 600 })
  expect centers_around(foundation, Point(1000, 0), 700)
    == [(400, 0), (700, -520), (700, 520), (1000, 0), (1300, -520), (1300, 520), (1600, 0)]
}

test "a tilt turns the patch clockwise, and a drone start has the drone width" {
  foundation =
    grow(Plan { starts: [Start { at: Spot(0, 0), tilt: 10, size: :drone }], drone_width: 1000 })
  expect centers_around(foundation, Point(1000, 0), 300) == [(985, 174)]
}

test "two patches meet halfway" {
  foundation =
    grow(Plan { starts: [Start { at: Spot(-3000, 0) }, Start { at: Spot(5000, 0), tilt: 20 }] })
  for id, center in foundation.ground.centers {
    if center.x < 400 { expect foundation.sites[id].patch == 0 }
    if center.x > 1600 { expect foundation.sites[id].patch == 1 }
  }
}

test "small cells don't spread through the corners of large ones" {
  starts = [Start { at: Spot(-3000, 0) }, Start { at: Spot(3000, 0), tilt: 20, size: :drone }]
  foundation =
    grow(Plan { starts, worker_width: each(400, 600), drone_width: 1000, squeeze: each(60, 70) })
  for id, center in foundation.ground.centers {
    if center.x > 2000 and center.is_within(frame_reach) { expect foundation.sites[id].patch == 1 }
  }
}

test "a start that has no room never grows" {
  foundation =
    grow(Plan { starts: [Start { at: Spot(0, 0) }, Start { at: Spot(100, 0), tilt: 20 }] })
  expect foundation.sites.all(site => site.patch == 0)
}
