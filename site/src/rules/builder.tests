// These check the comb that the page is given against the shapes in it, and nothing else.
import random
import ./cell { Cell, Side }
import ./helpers { built_from, scattered_plan }
import ./plan { Spot, Start }
import ./point { Point, turn }

fn expect_no_gap_or_overlap(comb: Comb) {
  var places = comb.outline
  for x in -6400..=6400 by 800 {
    for y in -6400..=6400 by 800 {
      if comb.contains(Point(x, y)) { places.push(Point(x, y)) }
    }
  }

  drawn = comb.whole + comb.cut
  for at in places {
    holders = drawn.count(cell => cell.center.is_closer_than(2000, at) and cell.contains(at))

    // Where the outline runs right along a wall, its points may be given to the cell beyond it.
    expect holders == 1
      or (holders == 0 and drawn.any(cell => cell.sides.any(side => is_on(side, at))))
  }
}

fn is_on(side: Side, at: Point) -> Bool {
  turn(side.from, side.to, at) == 0
    and max(at.distance(side.from), at.distance(side.to)) <= side.from.distance(side.to)
}

// It's negative if two sides cross, and zero if they only touch.
fn clearance(side: Side, from: Point, to: Point) -> Int {
  max(
    turn(side.from, side.to, from) * turn(side.from, side.to, to),
    turn(from, to, side.from) * turn(from, to, side.to),
  )
}

fn clearance_of_cell(cell: Cell, outline: [Point]) -> Int {
  var least = 1
  for i, from in outline {
    to = outline[(i + 1) % outline.size]
    if cell.center.distance(from) > from.distance(to) + 2000.0 or from == to { continue }
    for side in cell.sides { least = min(least, clearance(side, from, to)) }
  }

  least
}

fn expect_cut_by_outline(comb: Comb) {
  for cell in comb.whole {
    expect comb.contains(cell.center) and clearance_of_cell(cell, comb.outline) >= 0
  }

  for cell in comb.cut { expect clearance_of_cell(cell, comb.outline) <= 0 }
}

// Each whole cell has a different neighbor across each side, and the traced lines are just the
// walls between patches.
fn expect_neighbors(comb: Comb) {
  var cells_by_wall = Map<Side, List<(Point, Size)>>()
  for cell in comb.whole + comb.cut {
    for side in cell.sides {
      cells_by_wall.get_or_insert(side.reversed(), []).push((cell.center, cell.site.patch))
    }
  }

  for cell in comb.whole {
    var neighbors = Set<Point>()
    for side in cell.sides {
      [(center, patch)] = cells_by_wall[side] else panic("a wall has too many cells")
      neighbors.add(center)
      expect comb.meeting_walls.count(wall => wall == side or wall == side.reversed())
        == Int(patch != cell.site.patch)
    }

    expect neighbors.size == cell.corners.size and not neighbors.has(cell.center)
  }
}

fn expect_sound(plan: Plan, outline: Outline, round: Size) {
  comb = built_from(plan, outline, round).comb
  expect_no_gap_or_overlap(comb)
  expect_cut_by_outline(comb)
  expect_neighbors(comb)
}

test "any plan gives a sound comb, in any outline and at any round" (
  plan: Plan,
  outline: Outline,
  round: u8,
) {
  set_time_limit(120s)
  expect_sound(plan, outline, round % (seams.rounds + 1))
}

test "so do scattered and huddled starts" (seed: u32) {
  set_time_limit(120s)
  var rng = random.new(seed)
  plan = scattered_plan(edit rng)
  expect_sound(plan, Outline.all[rng.below(Outline.all.size)], rng.between(0, seams.rounds))
}

test "the largest cells cover every outline, from the frame's corners" {
  starts = [
    Start { at: Spot(-6500, -6500), tilt: 7, size: :drone },
    Start { at: Spot(6500, 6500), tilt: -19, size: :drone },
    Start { at: Spot(6500, -6500), tilt: 30, size: :drone },
  ]

  plan = Plan { starts, worker_width: 650, drone_width: 1000, squeeze: 85 }
  round = each(0, seams.rounds)
  for outline in Outline.all { expect_sound(plan, outline, round) }
}

test "a start grows if there's just room for the minimum, and not otherwise" {
  (gap, has_room) = each((400, true), (399, false))
  starts = [Start { at: Spot(0, 0) }, Start { at: Spot(0, gap) }, Start { at: Spot(4000, 0) }]
  built = built_from(Plan { starts, worker_width: 500, squeeze: 80 }, :round, 0)
  expect built.has_grown == [true, has_room, true]
  expect built.comb.whole.any(cell => cell.center == Point(0, gap)) == has_room
}
