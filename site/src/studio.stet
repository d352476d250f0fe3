// The design that's being worked on. Every change to it goes through here.
import ./rules/design { Design }
import ./rules/plan { Plan, Spot, Start }

pub var design = Design {
  plan: Plan {
    starts: [
      Start { at: Spot(-3100, -1900), tilt: -14 },
      Start { at: Spot(3000, -2500), tilt: 8, size: :drone },
      Start { at: Spot(300, 3300), tilt: 26 },
    ],
  },
}

pub fn change(make_change: fn(edit Design)) {
  var next = @design
  make_change(edit next)
  @design = next
}
