// What the rules' tests share.
import random
import ./builder { Built }
import ./cell { Cell }
import ./comb { Comb }
import ./design { Design }
import ./examples { Example }
import ./foundation { Foundation }
import ./mesh { Mesh }
import ./outline { Outline }
import ./plan { Plan, Spot, Start }
import ./point { Point, turn }
import ./wording { Ink }

pub fn mesh_of(foundation: Foundation) -> Mesh {
  Mesh.of(foundation) else panic("the walls don't match up")
}

pub fn built_from(plan: Plan, outline: Outline, round: Size) -> Built {
  builder.build(plan, outline, round) else panic("the walls don't match up")
}

// This counts the cells around each whole one, so it doesn't rest on the page's count of its sides.
pub fn neighbor_counts(comb: Comb) -> List<Int> {
  var cells_at = Map<Point, List<Point>>()
  for cell in comb.whole + comb.cut {
    for corner in cell.corners { cells_at.get_or_insert(corner, []).push(cell.center) }
  }

  comb.whole.map(cell => Set.of(cell.corners.flat_map(corner => cells_at[corner])).size - 1)
}

// Generated plans lean toward the ends of their ranges, so these spread over the rest.
pub fn scattered_plan(edit rng: random.Rng) -> Plan {
  reach = if rng.chance(0.3) { 900 } else { 6500 }
  starts = List.filled_by(rng.between(2, 8), _ => Start {
    at: Spot(rng.between(-reach, reach), rng.between(-reach, reach)),
    tilt: rng.between(-30, 30),
    size: if rng.chance(0.4) { :drone } else { :worker },
  })

  Plan {
    starts,
    worker_width: rng.between(400, 650),
    drone_width: rng.between(650, 1000),
    squeeze: rng.between(60, 85),
  }
}

// The narrowest gap that a cell could pass through, as calipers would measure it. One of their jaws
// then lies along two of its corners.
pub fn narrowest_width(cell: Cell) -> F64 {
  var widths = List<F64>()
  for i, a in cell.corners {
    for b in cell.corners[..i] {
      var low = 0, high = 0
      for corner in cell.corners {
        height = turn(a, b, corner)
        low = min(low, height)
        high = max(high, height)
      }

      widths.push(F64(high - low) / a.distance(b))
    }
  }

  widths.min() else panic("a cell has no sides")
}

// Three ways on a jar label of 90 by 60, with something in every field.
pub fn fully_worded() -> Design {
  Design {
    ..Example.three_ways.design(),
    format: :jar,
    title: "Hollow Oak Honey",
    subtitle: "Raw wildflower honey",
    weight: 340,
    producer: "Hollow Oak Farm, 12 Mill Lane, Ludlow SY8 1AB",
    batch: "Lot 27A, best before June 2029",
  }
}

// A typeface whose letters are all half as wide as its size. A j hangs out to the left, and an Å
// stands far above the rest.
pub fn typewritten(text: Str) -> Ink {
  Ink {
    left: if text.starts_with("j") { -150 } else { 0 },
    top: if text.contains("Å") { -1400 } else { -700 },
    right: 500 * text.char_count(),
    bottom: 200,
  }
}
