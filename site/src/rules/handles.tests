import random
import ./helpers { scattered_plan }
import ./plan { Spot }

fn handles_of(design: Design) -> List<Handle> {
  var all: List<Handle> = [:nest]
  for index in 0..design.plan.starts.size { all += [:pin(index), :lever(index)] }
  all
}

test "a handle is where it was whenever the pointer is back where it took hold" (
  original: Design,
  from: Point,
  detour: Point,
) {
  for handle in handles_of(original) {
    var design = copy original
    drag(edit design, original, handle, from, from)
    expect design == original
    drag(edit design, original, handle, from, detour)
    drag(edit design, original, handle, from, from)
    expect design == original
  }
}

// A place from 5 to 130 mm from a pin, in a direction that's clockwise from straight up.
fn somewhere_toward(degrees: F64, pin: Spot, edit rng: random.Rng) -> Point {
  (angle, radius) = (degrees.to_radians(), F64(rng.between(500, 13_000)))
  Point.nearest(F64(pin.x) + radius * angle.sin(), F64(pin.y) - radius * angle.cos())
}

test "wherever a lever is taken, it turns by the pointer's swing, the shorter way round" (
  seed: u32,
) {
  var rng = random.new(seed)
  original = Design { plan: scattered_plan(edit rng) }
  index = rng.below(original.plan.starts.size)
  start = original.plan.starts[index]
  bearing = 360.0 * rng.float()
  from = somewhere_toward(bearing, start.at, edit rng)

  var design = copy original, expected = copy original
  for swing in -179..=179 {
    // It's up to 0.3 degrees from a whole swing, which is then the nearest.
    to = somewhere_toward(bearing + F64(swing) + 0.6 * (rng.float() - 0.5), start.at, edit rng)
    drag(edit design, original, :lever(index), from, to)
    expected.plan.starts[index].tilt = (start.tilt + swing).clamp(-30, 30)
    expect design == expected
  }
}
