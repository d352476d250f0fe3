// Adding and removing a plan's starts.
import ./outline { Outline }
import ./plan { Plan, Spot, Start, Tilt, most_starts, most_tilt }

// Does nothing if the plan already has the most starts that it can.
pub fn add(edit plan: Plan, at: Spot) {
  if plan.starts.size == most_starts { return }
  tilt = contrasting_tilt(plan.starts)
  plan.starts.push(Start { at, tilt })
}

// A comb needs a start, so the last one stays.
pub fn remove(edit plan: Plan, index: Size) {
  if plan.starts.size > 1 and index < plan.starts.size { _ = plan.starts.remove(index) }
}

// The tilt that's least like those in use, so that a new patch is sure to show.
fn contrasting_tilt(starts: [Start]) -> Tilt {
  var best: Tilt = 0
  for tilt in -most_tilt..most_tilt {
    if contrast(tilt, starts) > contrast(best, starts) { best = tilt }
  }

  best
}

fn contrast(tilt: Tilt, starts: [Start]) -> Int {
  gaps = starts.map(start => (tilt - start.tilt).abs())
  gaps.map(gap => min(gap, 2 * most_tilt - gap)).min() else 0
}

// A place well inside the outline that's far from every start.
pub fn roomiest_spot(starts: [Start], outline: Outline) -> Spot {
  spots = [Spot(0, 0)] + outline.corners().map(corner => Spot(corner.x * 3 / 4, corner.y * 3 / 4))
  spots.max_by(spot => elbow_room(spot, starts)) else Spot(0, 0)
}

fn elbow_room(spot: Spot, starts: [Start]) -> Int {
  starts.map(start => start.at.point().distance_squared(spot.point())).min() else 0
}

test "a new start's tilt is as far as it can be from the others, where 30 is the same as -30" {
  var plan = Plan {
    starts: [Start { at: Spot(0, 0), tilt: 30 }, Start { at: Spot(0, 0), tilt: 10 }],
  }

  add(edit plan, Spot(100, 200))
  expect plan.starts[2] == Start { at: Spot(100, 200), tilt: -10 }
}

test "there are never more than eight starts, or fewer than one" {
  var plan = Plan { starts: [Start { at: Spot(0, 0) }] }
  for _ in 0..10 { add(edit plan, Spot(0, 0)) }
  expect plan.starts.size == 8
  for _ in 0..10 { remove(edit plan, 0) }
  expect plan.starts.size == 1
}

expect roomiest_spot([Start { at: Spot(-3000, 0) }], :round) == Spot(4725, 0)
