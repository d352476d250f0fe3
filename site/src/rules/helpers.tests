// What the rules' tests share.
import random
import ./mesh { Mesh }
import ./plan { Plan, Spot, Start }
import ./sheet { Sheet }

pub fn mesh_of(sheet: Sheet) -> Mesh { Mesh.of(sheet) else panic("the walls don't match up") }

// Generated plans lean toward the ends of their ranges, so these spread over the rest.
pub fn scattered_plan(edit rng: random.Rng) -> Plan {
  reach = if rng.chance(0.3) { 900 } else { 6500 }
  starts = List.filled_by(rng.between(2, 8), _ => Start {
    at: Spot(rng.between(-reach, reach), rng.between(-reach, reach)),
    tilt: rng.between(-30, 30),
    size: if rng.chance(0.4) { :drone } else { :worker },
  })

  Plan {
    starts,
    worker_width: rng.between(400, 650),
    drone_width: rng.between(650, 1000),
    squeeze: rng.between(60, 85),
  }
}
