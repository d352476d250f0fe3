// Designs to begin from.
import math { tau }
import random
import ./design { Design, Honey }
import ./outline { Outline }
import ./plan { CellSize, Plan, Spot, Start, Tilt }
import ./point { units_per_mm }
import ./stores { Nest }

pub table Example | label: Str {
  three_ways      | "Three ways"
  two_halves      | "Two halves"
  island          | "Island"
  hanging         | "Hanging"
  patchwork       | "Patchwork"
}

pub fn Example.design(self) -> Design {
  match self {
    :three_ways => Design {
      plan: Plan { starts: [start(-31, -19, -14), start(30, -25, 8, :drone), start(3, 33, 26)] },
    }
    :two_halves => Design {
      plan: Plan { starts: [start(-29, -22, -10), start(29, -22, 10)] },
      outline: :heart,
      nest: Nest { at: spot(0, 28), brood: 7, pollen: 9 },
      honey: :heather,
    }
    :island => Design {
      plan: Plan {
        starts: [
          start(0, -4, 30, :drone), start(56, 0, 0), start(28, 49, 0), start(-28, 49, 0),
          start(-56, 0, 0), start(-28, -49, 0), start(28, -49, 0),
        ],
        worker_width: 470,
        drone_width: 720,
      },
      outline: :round,
      nest: Nest { at: spot(0, 4), brood: 3, pollen: 3 },
    }
    :hanging => Design {
      plan: Plan {
        starts: [start(-44, -50, 12), start(0, -50, -8), start(44, -50, 20, :drone)],
        worker_width: 490,
      },
      outline: :wild,
      nest: Nest { at: spot(0, 38), brood: 24, pollen: 12 },
    }
    :patchwork => Design {
      plan: Plan {
        starts: [
          start(0, -42, 15, :drone), start(-32, -8, -6), start(30, -6, 28),
          start(-42, 40, 20, :drone), start(0, 26, 9), start(42, 40, -15, :drone),
        ],
        worker_width: 440,
        drone_width: 650,
      },
      outline: :skep,
      nest: Nest { at: spot(0, 56), brood: 7, pollen: 5 },
      honey: :acacia,
    }
  }
}

// These two take millimeters.
fn spot(x: Int, y: Int) -> Spot { Spot(x * units_per_mm, y * units_per_mm) }

fn start(x: Int, y: Int, tilt: Tilt, size: CellSize = :worker) -> Start {
  Start { at: spot(x, y), tilt, size }
}

pub fn surprise(seed: Int) -> Design {
  var rng = random.new(seed)
  Design {
    plan: Plan {
      starts: scattered_starts(edit rng),
      worker_width: 10 * rng.between(44, 60),
      drone_width: 10 * rng.between(65, 85),
    },
    outline: Outline.all[rng.below(Outline.all.size)],
    nest: Nest {
      at: spot(rng.between(-12, 12), rng.between(0, 30)),
      brood: rng.between(5, 20),
      pollen: rng.between(6, 12),
    },
    honey: Honey.all[rng.below(Honey.all.size)],
  }
}

// The starts stand in a rough ring, and each is tilted well away from the one before it.
fn scattered_starts(edit rng: random.Rng) -> List<Start> {
  count = rng.between(3, 6)
  first_turn = rng.float()
  var tilt = rng.below(60)
  List.filled_by(count, i => {
    angle = tau * (first_turn + (F64(i) + 0.5 * rng.float()) / F64(count))
    radius = 24.0 + 14.0 * rng.float()
    tilt += rng.between(12, 28)
    size: CellSize = if rng.chance(0.35) { :drone } else { :worker }
    start(
      (radius * angle.cos()).to_int_clamped(),
      (radius * angle.sin()).to_int_clamped(),
      tilt % 60 - 30,
      size,
    )
  })
}
