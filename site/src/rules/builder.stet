// The whole way from a plan to a comb. The page runs this as Wasm, so that it keeps up with a drag.
import ./comb { Comb, has_two_cells_to_a_wall, is_cut_from }
import ./foundation { Foundation }
import ./mesh { Mesh, are_apart }
import ./outline { Outline }
import ./plan { Plan }
import ./seams

pub data Built {
  comb: Comb,
  // Whether each start grew. One doesn't if an earlier start has left no room for its first cell.
  has_grown: List<Bool>,
}

// The comb as it is after some rounds of relaxing. Returns none if its walls fail their check.
export fn build(plan: Plan, outline: Outline, round: Size) -> Built? {
  require round <= seams.rounds
  claim (result is none) == (Mesh.of(seams.build(plan)[round]) is none)
  claim if result is some(built) { keeps_the_rules(built.comb, plan) }
  claim if result is some(built) { is_built_from(seams.build(plan)[round], outline, built) }
  claim if result is some(built) { built.has_grown.size == plan.starts.size }

  foundation = seams.build(plan)[round]
  has_grown =
    List.filled_by(plan.starts.size, start => foundation.sites.any(site => site.patch == start))
  mesh = try Mesh.of(foundation)
  Built { comb: Comb(mesh, outline.corners()), has_grown }
}

// The rules about walls and room, for the cells that are drawn.
spec fn keeps_the_rules(comb: Comb, plan: Plan) -> Bool {
  has_two_cells_to_a_wall(comb.whole + comb.cut, comb.outline)
    and are_apart(comb.whole + comb.cut, plan.worker_width * plan.squeeze / 100)
}

// It's the comb that was asked for, so what's proved of the foundation holds for the picture too.
spec fn is_built_from(foundation: Foundation, outline: Outline, built: Built) -> Bool {
  built.comb.outline == outline.corners()
    and Mesh.of(foundation) is some(mesh)
    and is_cut_from(mesh.cells, built.comb.whole + built.comb.cut, outline.corners())
    and every start, has_grown in built.has_grown {
      has_grown == any site in foundation.sites { site.patch == start }
    }
}
