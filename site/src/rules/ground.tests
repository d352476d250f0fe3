test "a cell fits at exactly the least width, and no closer" {
  var ground = Ground(500)
  expect ground.add(Point(0, 0))
  expect not ground.add(Point(0, 0))
  expect not ground.add(Point(299, -400))
  expect ground.add(Point(300, -400))
  expect ground.centers == [Point(0, 0), Point(300, -400)]
}

test "a cell that moves frees its old place and takes up its new one" {
  var ground = Ground(500)
  expect ground.add(Point(0, 0)) and ground.add(Point(600, 0))
  expect not ground.move(0, Point(101, 0))
  expect ground.move(0, Point(100, 0))
  expect ground.move(0, Point(-5000, 0))
  expect ground.add(Point(0, 0))
  expect not ground.add(Point(-5100, 0))
}

test "a search finds what a look at every cell finds, once each" (
  places: List<Point>,
  moved_to: Point,
  at: Point,
  reach: Length,
) {
  var ground = Ground(300)
  for place in places { _ = ground.add(place) }
  if not places.is_empty() { _ = ground.move(0, moved_to) }

  var expected = List<Size>()
  for id, center in ground.centers {
    if at.distance(center) < F64(reach) { expected.push(id) }
  }

  expect ground.near(at, reach).sorted() == expected
}
