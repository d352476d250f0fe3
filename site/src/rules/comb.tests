import ./census { Shape }
import ./helpers { mesh_of, neighbor_counts }
import ./outline { Outline }
import ./plan { Plan, Spot, Start }
import ./seams

fn comb_of(starts: [Start], outline: [Point]) -> Comb {
  Comb(mesh_of(seams.build(Plan { starts, worker_width: 600 })[seams.rounds]), outline)
}

fn square(reach: Int) -> List<Point> {
  [Point(-reach, -reach), Point(reach, -reach), Point(reach, reach), Point(-reach, reach)]
}

fn tally(comb: Comb) -> List<Int> { Shape.all.map(shape => census.count(comb.whole, shape)) }

test "a small square holds a flower of seven cells, and cuts those around it" {
  // Rows are 520 apart. The middle one loses 2 cells, the next two 2 each, and the outer two 5
  // each.
  comb = comb_of([Start { at: Spot(0, 0) }], square(950))
  expect (comb.whole.size, comb.cut.size) == (7, 16)
  expect tally(comb) == [0, 7, 0, 0]
}

test "a cell is cut by a notch that pokes in between its corners" {
  notch = [Point(-950, 20), Point(-100, 0), Point(-950, -20)]
  expect comb_of([Start { at: Spot(0, 0) }], square(950) + notch).whole.size == 5
}

test "patches that are in step meet without an odd cell" {
  comb = comb_of([Start { at: Spot(-3000, 0) }, Start { at: Spot(3000, 0) }], square(6000))
  expect not comb.meeting_walls.is_empty()
  expect census.odd_cells(comb.whole).is_empty()
}

test "a meeting line has a five and a seven for each row that it has to make up" {
  // Frank's rule for crystals: patches that are an angle apart slip by one cell in every
  // 1 / (2 sin(angle / 2)) cells. This line is 20 cells long.
  (tilt, pairs) = each((3, 2), (6, 4), (10, 7))
  starts = [Start { at: Spot(-3000, 0), tilt }, Start { at: Spot(3000, 0), tilt: -tilt }]
  comb = comb_of(starts, square(6200))
  expect (census.count(comb.whole, :five) - pairs).abs() <= 1
  expect (census.count(comb.whole, :seven) - pairs).abs() <= 1
}

test "the census agrees with a count of the cells that touch each cell" (
  plan: Plan,
  outline: Outline,
) {
  comb = Comb(mesh_of(seams.build(plan)[seams.rounds]), outline.corners())
  touching = neighbor_counts(comb)
  expect tally(comb) == [
    touching.count(n => n == 5),
    touching.count(n => n == 6),
    touching.count(n => n == 7),
    touching.count(n => n < 5 or n > 7),
  ]
}
