// Each start spreads its own lattice of hexagons, all at the same pace, until it runs out of room.
import ./foundation { Foundation, Site }
import ./plan { Plan, Start, frame_reach }
import ./point { Length, Point }

// A place in a patch's lattice, in steps from its start along two axes that are 60 degrees apart.
data Slot { patch: Size, along: Int = 0, across: Int = 0 }

// A slot that the bees will get to at a certain time.
data Job { time: F64, slot: Slot }

const steps = [(1, 0), (0, 1), (-1, 1), (-1, 0), (0, -1), (1, -1)]

// The patches grow this many cells past the frame, so that every cell in it has all its neighbors.
const overgrowth = 4

pub fn grow(plan: Plan) -> Foundation {
  claim result.ground.least_width == plan.least_width()

  var foundation = Foundation(plan)
  limit = frame_reach + overgrowth * foundation.widest
  first_slots = List.filled_by(plan.starts.size, patch => Slot { patch })
  var seen = Set.of(first_slots)
  var jobs = Heap.of(first_slots.map(slot => Job { time: 0.0, slot }), is_sooner)

  while jobs.pop(is_sooner) is some(job) {
    start = plan.starts[job.slot.patch]
    width = plan.width(start.size)
    at = job.slot.center(start, width)
    if not at.is_within(limit) { continue }
    if not foundation.add(at, Site { patch: job.slot.patch, width, born: job.time }) { continue }

    for (along, across) in steps {
      slot = Slot { ..job.slot, along: job.slot.along + along, across: job.slot.across + across }
      if seen.has(slot) { continue }
      seen.add(slot)
      jobs.push(Job { time: max(job.time, slot.steps_away() * F64(width)), slot }, is_sooner)
    }
  }

  foundation
}

// In a tie, the earlier start gets the room.
fn is_sooner(a: Job, b: Job) -> Bool {
  a.time < b.time or (a.time == b.time and a.slot.patch < b.slot.patch)
}

fn Slot.steps_away(self) -> F64 {
  F64(@along * @along + @along * @across + @across * @across).sqrt()
}

fn Slot.center(self, start: Start, width: Length) -> Point {
  right = F64(width) * (F64(@along) + F64(@across) / 2.0)
  down = F64(width) * F64(@across) * (0.75).sqrt()
  tilt = F64(start.tilt).to_radians()
  (cos, sin) = (tilt.cos(), tilt.sin())
  Point.nearest(
    F64(start.at.x) + right * cos - down * sin,
    F64(start.at.y) + right * sin + down * cos,
  )
}
