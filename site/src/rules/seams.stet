// What the bees do where two patches meet. They plug the gaps, and then even out the cells.
import ./foundation { Foundation, Site }
import ./growth { grow }
import ./neighbors { ring_around }
import ./plan { Plan }
import ./polygon

pub const rounds = 10

// The foundation as it is when the patches have met, and then after each round of relaxing.
pub fn build(plan: Plan) -> List<Foundation> {
  claim result.size == rounds + 1
  claim every foundation in result {
    foundation.ground.least_width == plan.worker_width * plan.squeeze / 100
  }

  // Every cell is still where its patch put it, unless it was by a line when the patches met.
  claim extends(grow(plan), result[0])
  claim every foundation in result { differs_only_by_meeting_lines(result[0], foundation) }

  var foundation = grow(plan)
  plug_gaps(edit foundation)
  relax(foundation, loose_cells(foundation))
}

spec fn extends(before: Foundation, after: Foundation) -> Bool {
  after.sites.size >= before.sites.size
    and every id, center in before.ground.centers { after.ground.centers[id] == center }
}

spec fn differs_only_by_meeting_lines(before: Foundation, after: Foundation) -> Bool {
  identical(after.sites, before.sites) and every id, center in before.ground.centers {
    after.ground.centers[id] == center or is_by_meeting_line(before, id)
  }
}

// Whether a cell is on a meeting line, or next to one that is.
spec fn is_by_meeting_line(foundation: Foundation, id: Size) -> Bool {
  is_on_meeting_line(foundation, id) or any other in 0..foundation.sites.size {
    is_on_meeting_line(foundation, other) and touches(foundation, other, id)
  }
}

spec fn is_on_meeting_line(foundation: Foundation, id: Size) -> Bool {
  any other in 0..foundation.sites.size {
    touches(foundation, id, other) and foundation.sites[other].patch != foundation.sites[id].patch
  }
}

spec fn touches(foundation: Foundation, id: Size, other: Size) -> Bool {
  ring_around(foundation, id) is some(ring) and ring.neighbors.has(other)
}

// Adds a cell in each gap that has room for one, though neither patch's lattice had a place there.
fn plug_gaps(edit foundation: Foundation) {
  claim foundation.ground.least_width == old foundation.ground.least_width
  claim extends(old foundation, foundation)

  // The cells that are added get their turn too.
  var id = 0
  while id < foundation.sites.size {
    if foundation.is_near_frame(id) and ring_around(foundation, id) is some(ring) {
      born = ring.neighbors.map(neighbor => foundation.sites[neighbor].born).max() else 0.0
      site = Site { ..foundation.sites[id], born }
      for triangle in ring.triangles { _ = foundation.add(triangle.hollow(), site) }
    }

    id += 1
  }
}

// The cells that may move: those that touch another patch, and their neighbors.
fn loose_cells(foundation: Foundation) -> List<Size> {
  claim every id in result { is_by_meeting_line(foundation, id) }
  claim every id in 0..foundation.sites.size {
    if foundation.is_near_frame(id) and is_on_meeting_line(foundation, id) { result.has(id) }
  }

  var loose = Set<Size>()
  for id, site in foundation.sites {
    invariant every other in loose { is_by_meeting_line(foundation, other) }
    invariant every other in 0..id {
      if foundation.is_near_frame(other) and is_on_meeting_line(foundation, other) {
        loose.has(other)
      }
    }

    if not foundation.is_near_frame(id) { continue }
    ring = ring_around(foundation, id) else continue
    if ring.neighbors.all(neighbor => foundation.sites[neighbor].patch == site.patch) { continue }
    prove is_on_meeting_line(foundation, id)
    loose.add(id)
    spec before = loose
    for neighbor in ring.neighbors {
      invariant every other in loose { is_by_meeting_line(foundation, other) }
      invariant every other in before { loose.has(other) }

      prove touches(foundation, id, neighbor)
      loose.add(neighbor)
    }
  }

  loose.into_list().filter(id => foundation.is_near_frame(id))
}

// In each round, every loose cell moves to the middle of the space that its walls enclose.
fn relax(first: Foundation, loose: [Size]) -> List<Foundation> {
  claim result.size == rounds + 1
  claim identical(result[0], first)
  claim every foundation in result { differs_only_in(loose, first, foundation) }

  var foundation = first, foundations: List<Foundation> = [first]
  for _ in 0..rounds {
    for id in loose {
      ring = ring_around(foundation, id) else continue
      foundation.nudge(id, polygon.centroid(ring.corners()))
    }

    foundations.push(foundation)
  }

  foundations
}

spec fn differs_only_in(loose: [Size], before: Foundation, after: Foundation) -> Bool {
  after.ground.least_width == before.ground.least_width
    and identical(after.sites, before.sites)
    and every id, center in before.ground.centers {
      loose.has(id) or after.ground.centers[id] == center
    }
}
