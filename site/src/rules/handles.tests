import random
import ./helpers { scattered_plan }
import ./plan { Spot }

test "a handle is where it was whenever the pointer is back where it took hold" (
  original: Design,
  first: (i16, i16),
  second: (i16, i16),
) {
  (from, detour) = (Place { x: first.0, y: first.1 }, Place { x: second.0, y: second.1 })
  for handle in handles_of(original) {
    var design = copy original
    drag(edit design, original, handle, from, from)
    expect design == original
    drag(edit design, original, handle, from, detour)
    drag(edit design, original, handle, from, from)
    expect design == original
  }
}

// A place from 5 mm to a meter from a pin, in a direction that's clockwise from straight up.
fn somewhere_toward(degrees: F64, pin: Spot, edit rng: random.Rng) -> Place {
  (angle, radius) = (degrees.to_radians(), 500.0 * (200.0).pow(rng.float()))
  Place.nearest(F64(pin.x) + radius * angle.sin(), F64(pin.y) - radius * angle.cos())
}

test "wherever a lever is taken, it turns by the pointer's swing, the shorter way round" (
  seed: u32,
) {
  var rng = random.new(seed)
  original = Design { plan: scattered_plan(edit rng) }
  index = rng.below(original.plan.starts.size)
  start = original.plan.starts[index]
  bearing = 360.0 * rng.float()
  from = somewhere_toward(bearing, start.at, edit rng)

  var design = copy original, expected = copy original
  for swing in -179..=179 {
    // It's up to 0.3 degrees from a whole swing, which is then the nearest.
    to = somewhere_toward(bearing + F64(swing) + 0.6 * (rng.float() - 0.5), start.at, edit rng)
    drag(edit design, original, :lever(index), from, to)
    expected.plan.starts[index].tilt = (start.tilt + swing).clamp(-30, 30)
    expect design == expected
  }
}

test "a pointer that's right on the pin, or hasn't moved from beside it, hasn't swung" {
  (pin, below) = (Place { x: 0, y: -1 }, Place { x: 0, y: 0 })
  (from, to) = each((below, below), (Place { x: -300, y: -800 }, pin))
  expect swing(Spot(pin.x, pin.y), from, to) == 0.0
}
