// The things on the picture that can be taken hold of, and what moving each one does to a design.
import ./design { Design }
import ./plan { Spot, most_tilt }
import ./point { units_per_mm }

// A lever stands up from a start's pin, and leans by its tilt.
pub type Handle = pin(Size) | lever(Size) | nest

// The page draws them in this order, so a later one lies over an earlier one.
pub fn handles_of(design: Design) -> List<Handle> {
  var all: List<Handle> = [:nest]
  for index in 0..design.plan.starts.size { all += [:lever(index), :pin(index)] }
  all
}

// Where a pointer is, in the comb's units. Unlike a Point, it can be any distance from the comb.
pub data Place { x: Int, y: Int }

pub fn Place.nearest(x: F64, y: F64) -> Place {
  Place { x: x.round().to_int_clamped(), y: y.round().to_int_clamped() }
}

// Follows a pointer that has gone `from` one place `to` another, since the design was `original`.
pub fn drag(edit design: Design, original: Design, handle: Handle, from: Place, to: Place) {
  (right, down) = (to.x - from.x, to.y - from.y)
  match handle {
    :pin(index) =>
      design.plan.starts[index].at = shifted(original.plan.starts[index].at, right, down)
    :nest => design.nest.at = shifted(original.nest.at, right, down)
    :lever(index) => {
      start = original.plan.starts[index]
      tilt = F64(start.tilt) + swing(start.at, from, to)
      design.plan.starts[index].tilt = tilt.round().to_int_clamped(-most_tilt, most_tilt)
    }
  }
}

// How many degrees a pointer has swung clockwise around a pin, the shorter way round.
fn swing(pin: Spot, from: Place, to: Place) -> F64 {
  (from_x, from_y) = (from.x - pin.x, from.y - pin.y)
  (to_x, to_y) = (to.x - pin.x, to.y - pin.y)
  F64(from_x * to_y - from_y * to_x).atan2(F64(from_x * to_x + from_y * to_y)).to_degrees()
}

// Follows an arrow key, by a millimeter or a degree.
pub fn step(edit design: Design, handle: Handle, right: Int, down: Int) {
  (x, y) = (right * units_per_mm, down * units_per_mm)
  match handle {
    :pin(index) => design.plan.starts[index].at = shifted(design.plan.starts[index].at, x, y)
    :nest => design.nest.at = shifted(design.nest.at, x, y)
    :lever(index) => {
      tilt = design.plan.starts[index].tilt + right - down
      design.plan.starts[index].tilt = tilt.clamp(-most_tilt, most_tilt)
    }
  }
}

fn shifted(spot: Spot, right: Int, down: Int) -> Spot { Spot(spot.x + right, spot.y + down) }
