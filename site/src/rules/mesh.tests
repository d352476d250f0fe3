import random
import ./foundation { Site }
import ./helpers { mesh_of, narrowest_width, scattered_plan }
import ./plan { CellSize, Plan, Spot, Start, Tilt }
import ./point { Point, turn }
import ./polygon
import ./seams

fn cell_of(patch: Size, corners: [(Int, Int)]) -> Cell {
  Cell(Site { patch, width: 540, born: 0.0 }, Point(0, 0), corners.map(((x, y)) => Point(x, y)))
}

test "cells join only if each inner wall has one on each face" {
  // Three wedges meet at the origin, and their outer sides are beyond the frame.
  first = cell_of(0, [(0, 0), (9000, 0), (-9000, 9000)])
  second = cell_of(0, [(0, 0), (-9000, 9000), (-9000, -9000)])
  third = cell_of(1, [(0, 0), (-9000, -9000), (9000, 0)])
  expect join([first, second]) is none
  expect join([first, second, third, third]) is none
  expect join([cell_of(0, [(0, 0), (9000, 0)])]) is none

  mesh = join([first, second, third]) else panic("the wedges didn't join")
  expect mesh.meeting_walls() == [first.sides[0], second.sides[2]]
}

test "no cells, or cells with no inner wall, aren't a mesh" {
  expect join([]) is none
  expect join([cell_of(0, [])]) is none
  expect join([cell_of(0, [(7000, 0), (8000, 0), (8000, 900)])]) is none
}

// The cells of one patch that are closer than `reach` to its start.
fn patch_within(reach: Length) -> Foundation {
  plan = Plan { starts: [Start { at: Spot(0, 0) }] }
  grown = seams.build(plan)[0]
  var foundation = Foundation(plan)
  for id in grown.ground.near(Point(0, 0), reach) {
    expect foundation.add(grown.ground.centers[id], grown.sites[id])
  }

  foundation
}

test "a foundation that stops short of the frame is refused, and no cell is quietly left out" {
  // The cells on the edge of these have no ring, and the first has no cells at all.
  for reach in [0, 1, 600, 3000, 9000] { expect Mesh.of(patch_within(reach)) is none }
  expect raise_cells(patch_within(3000)) is none

  foundation = patch_within(10_500)
  centers = mesh_of(foundation).cells.map(cell => cell.center)
  expect foundation.ground.centers.all(center => centers.has(center) or not center.is_within(6500))
}

// Each of these checks a rule of the brief against the shapes that are drawn, and nothing else.

fn expect_tiling(mesh: Mesh) {
  for x in -6000..=6000 by 750 {
    for y in -6000..=6000 by 750 {
      at = Point(x, y)
      expect mesh.cells.count(
        cell => cell.center.is_closer_than(2000, at) and polygon.contains(cell.corners, at)
      ) == 1
    }
  }
}

// A bend of this many degrees is easy to see. A slighter corner counts too, so only fixed plans are
// asked for it. A drawn plan's corners may be slight either way, as long as none is plainly dented.
const plain_bend = 10.0
const slight_dent = -plain_bend

// A person counts the same sides as the overlay if each is long enough to see, and each corner
// bends. A few corners are flat, or even dented, until relaxing has evened them out.
fn expect_plain_sides(cell: Cell, plan: Plan, round: Size, least_bend: F64) {
  for i, side in cell.sides {
    expect turn(cell.center, side.from, side.to) > 0
    expect side.from.distance(side.to) >= 0.1 * F64(plan.least_width())
    if round == seams.rounds { expect bend_after(cell, i) >= least_bend.to_radians().sin() }
  }
}

// The sine of the turn from one side to the next.
fn bend_after(cell: Cell, index: Int) -> F64 {
  (side, next) = (cell.sides[index], cell.sides[(index + 1) % cell.sides.size])
  F64(turn(side.from, side.to, next.to))
    / (side.from.distance(side.to) * next.from.distance(next.to))
}

fn expect_minimum_size(cell: Cell, plan: Plan) {
  area = F64(cell.sides.sum(side => turn(cell.center, side.from, side.to))) / 2.0
  radius = F64(plan.worker_width * plan.squeeze) / 200.0
  expect area >= 3.1416 * radius * radius

  // Walls halfway between the centers would leave the whole minimum. But `Triangle.corner` draws
  // them in, by about a twelfth where four cells stand in a square.
  expect narrowest_width(cell) >= 0.9 * 2.0 * radius
}

expect narrowest_width(cell_of(0, [(0, 0), (400, 0), (0, 300)])) == 240.0

fn expect_regular(cell: Cell, plan: Plan) {
  start = plan.starts[cell.site.patch]
  radius = F64(plan.width(start.size)) / (3.0).sqrt()
  expect cell.corners.size == 6
  for sixth in 0..6 {
    angle = F64(start.tilt + 30 + 60 * sixth).to_radians()
    ideal = Point.nearest(
      F64(cell.center.x) + radius * angle.cos(),
      F64(cell.center.y) + radius * angle.sin(),
    )
    expect cell.corners.any(corner => corner.distance(ideal) < 2.5)
  }
}

// The cells that are on a meeting line, or within two cells of one that is.
fn near_meeting_lines(mesh: Mesh) -> List<Bool> {
  var reached = Set.of(mesh.meeting_walls().flat_map(wall => [wall.from, wall.to]))
  for _ in 0..2 {
    for cell in mesh.cells.filter(cell => cell.corners.any(corner => reached.has(corner))) {
      for corner in cell.corners { reached.add(corner) }
    }
  }

  mesh.cells.map(cell => cell.corners.any(corner => reached.has(corner)))
}

// The centers of the cells that are away from the lines as the patches first met. Relaxing can
// shift a line by a cell, so it isn't measured again afterward.
fn away_from_meeting_lines(foundation: Foundation) -> Set<Point> {
  mesh = mesh_of(foundation)
  is_near_line = near_meeting_lines(mesh)
  var centers = Set<Point>()
  for id, cell in mesh.cells {
    // A line can also pass just outside the frame, where the mesh doesn't show it.
    is_well_inside = cell.center.is_within(frame_reach - 3 * foundation.widest)
    nearby = foundation.ground.near(cell.center, 4 * foundation.widest)
    is_alone = nearby.all(other => foundation.sites[other].patch == cell.site.patch)
    if is_alone or (is_well_inside and not is_near_line[id]) { centers.add(cell.center) }
  }

  centers
}

// Returns how many cells were far enough from a meeting line to be checked for being regular.
fn expect_rules(plan: Plan, round: Size, least_bend: F64 = plain_bend) -> Int {
  foundations = seams.build(plan)
  mesh = mesh_of(foundations[round])
  expect_tiling(mesh)
  for cell in mesh.cells {
    expect_plain_sides(cell, plan, round, least_bend)
    expect_minimum_size(cell, plan)
  }

  away = away_from_meeting_lines(foundations[0])
  regular = mesh.cells.filter(cell => away.has(cell.center))
  expect regular.size == away.size
  for cell in regular { expect_regular(cell, plan) }
  regular.size
}

test "one patch is regular all over" {
  plan = Plan {
    starts: [
      Start {
        at: Spot(-6500, 6500),
        tilt: each(-30, 0, 17),
        size: each(CellSize.worker, CellSize.drone),
      },
    ],
  }

  expect expect_rules(plan, seams.rounds) == mesh_of(seams.build(plan)[0]).cells.size
}

test "patches that mirror each other, so that corners tie, keep the rules" {
  (gap, tilt) = (each(2700, 2835, 2900), each(0, 15, 30))
  plan = Plan {
    starts: [Start { at: Spot(-gap, 0), tilt }, Start { at: Spot(gap, 0), tilt: -tilt }],
  }

  expect expect_rules(plan, each(0, seams.rounds)) > 400
}

test "two starts with just enough room between them keep the rules" {
  starts = [Start { at: Spot(0, 0) }, Start { at: Spot(0, -240), tilt: 1 }]
  expect expect_rules(Plan { starts, worker_width: 400, squeeze: 60 }, each(1, seams.rounds)) > 400
}

fn start(x: Int, y: Int, tilt: Tilt, size: CellSize = :worker) -> Start {
  Start { at: Spot(x, y), tilt, size }
}

test "the narrowest cells that are known are under the minimum, but by less than a tenth" {
  reported = Plan {
    starts: [
      start(-4149, 712, -29), start(1227, -408, 0), start(-4056, -417, 29), start(4094, -1774, 6),
      start(3621, -61, 6, :drone), start(1958, 4157, 7, :drone), start(-989, 3583, 30),
    ],
    worker_width: 453,
    drone_width: 650,
    squeeze: 83,
  }

  // A search found these three. The last is the worst, at 8.5% under.
  finished = Plan {
    starts: [start(97, 610, 24), start(-541, 188, -10), start(418, -76, 30)],
    worker_width: 552,
    squeeze: 85,
  }

  unrelaxed = Plan {
    starts: [
      start(-1093, -4949, 5), start(5366, 6148, 3), start(-5387, 1142, 21), start(1179, -5158, 24),
    ],
    worker_width: 446,
    squeeze: 67,
  }

  huddled = Plan {
    starts: [
      start(-374, -539, 11), start(-711, 878, 9), start(457, 585, -8), start(262, 146, 13),
      start(-833, -46, -4),
    ],
    worker_width: 409,
    squeeze: 74,
  }

  (plan, round, minimum, narrowest) = each(
    (reported, seams.rounds, 375, 349.0),
    (finished, seams.rounds, 469, 430.0),
    (unrelaxed, 0, 298, 274.0),
    (huddled, seams.rounds, 302, 276.0),
  )
  _ = expect_rules(plan, round)
  widths = mesh_of(seams.build(plan)[round]).cells.map(cell => narrowest_width(cell).round())
  expect plan.least_width() == minimum and widths.min() == narrowest
}

// A search found these two.
test "the flattest finished corners that are known still bend outward, and break no rule" {
  scattered = Plan {
    starts: [
      start(-3635, 3972, -21), start(-549, 48, -12, :drone), start(4606, -2188, -8),
      start(5815, -440, -14, :drone), start(2377, 740, -22),
    ],
    worker_width: 442,
    drone_width: 725,
    squeeze: 71,
  }

  huddled = Plan {
    starts: [
      start(-818, 646, 2, :drone), start(571, 16, 13, :drone), start(-162, 758, 15),
      start(659, 85, 6, :drone), start(81, -719, 16), start(-896, -436, -1, :drone),
      start(766, -758, 19),
    ],
    worker_width: 407,
    drone_width: 779,
    squeeze: 60,
  }

  (plan, degrees) = each((scattered, 7.0), (huddled, 3.0))
  _ = expect_rules(plan, seams.rounds, least_bend: degrees)
}

// These are the same plans on every run, so this can't fail by bad luck.
test "slight corners are rare, so 200 scattered and huddled plans have none" {
  set_time_limit(180s)
  for seed in 0..200 {
    var rng = random.new(seed)
    plan = scattered_plan(edit rng)
    for cell in mesh_of(seams.build(plan)[seams.rounds]).cells {
      expect_plain_sides(cell, plan, seams.rounds, plain_bend)
    }
  }
}

test "any plan keeps the rules" (plan: Plan, round: u8) {
  _ = expect_rules(plan, round % (seams.rounds + 1), least_bend: slight_dent)
}

test "scattered and huddled starts keep the rules" (seed: u32) {
  var rng = random.new(seed)
  plan = scattered_plan(edit rng)
  _ = expect_rules(plan, if rng.chance(0.3) { 0 } else { seams.rounds }, least_bend: slight_dent)
}
