// A foundation is a comb that's being built. Its cells have centers, but no walls yet.
import ./ground { Ground }
import ./plan { Plan, Squeeze, frame_reach }
import ./point { Length, Point }

pub data Site {
  // The index of the start that it grew from.
  patch: Size,
  // The width that it has if nothing squeezes it.
  width: Length,
  // When it was begun, as the distance that the patches had spread by then.
  born: F64,
}

pub type Foundation {
  pub readonly ground: Ground,
  pub readonly sites: List<Site>,
  squeeze: Squeeze,
  pub readonly widest: Length,
}
  claim @sites.size == @ground.centers.size

pub fn Foundation.new(plan: Plan) -> Foundation {
  claim result.ground.least_width == plan.least_width()

  has_drones = plan.starts.any(start => start.size == :drone)
  widest = plan.width(if has_drones { :drone } else { :worker })
  Foundation { ground: Ground(plan.least_width()), sites: [], squeeze: plan.squeeze, widest }
}

// Cells that are farther out than this are only there to surround the others.
pub fn Foundation.is_near_frame(self, id: Size) -> Bool {
  @ground.centers[id].is_within(frame_reach + 2 * @widest)
}

// Adds a cell if there's room, and returns whether there was.
pub fn Foundation.add(edit self, at: Point, site: Site) -> Bool {
  claim @ground.least_width == old @ground.least_width
  claim @ground.centers == if result { old @ground.centers + [at] } else { old @ground.centers }

  for id in @ground.near(at, @widest) {
    room = room_between(site.width, @sites[id].width, @squeeze)
    if at.is_closer_than(room, @ground.centers[id]) { return false }
  }

  if not @ground.add(at) { return false }
  @sites.push(site)
  true
}

// Large cells ask for more room than the ground's minimum, so that they're squeezed no harder than
// small ones. A hexagon's corners are 58% of its width from its center, and a small cell has to
// keep farther off than that, or its patch would spread through the corners of a coarser one.
fn room_between(a: Length, b: Length, squeeze: Squeeze) -> Length {
  max((a + b) / 2 * squeeze / 100, max(a, b) * 60 / 100)
}

// Moves a cell, unless that would leave it or another with less than the minimum room.
pub fn Foundation.nudge(edit self, id: Size, to: Point) {
  require id < @sites.size
  claim @ground.least_width == old @ground.least_width and @sites.size == old @sites.size
  claim identical(@sites, old @sites)
  claim every other, center in old @ground.centers {
    other == id or @ground.centers[other] == center
  }

  _ = @ground.move(id, to)
}
