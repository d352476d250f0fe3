// The whole way from a plan to a comb. The page runs this as Wasm, so that it keeps up with a drag.
import ./comb { Comb }
import ./mesh { Mesh }
import ./outline { Outline }
import ./plan { Plan }
import ./seams

pub data Built {
  comb: Comb,
  // Whether each start grew. One doesn't if an earlier start has left no room for its first cell.
  has_grown: List<Bool>,
}

// The comb as it is after some rounds of relaxing.
export fn build(plan: Plan, outline: Outline, round: Size) -> Built {
  sheet = seams.build(plan)[round]
  has_grown =
    List.filled_by(plan.starts.size, start => sheet.sites.any(site => site.patch == start))
  mesh = Mesh.of(sheet) else panic("the cells' walls don't match up")
  Built { comb: Comb(mesh, outline.corners()), has_grown }
}
