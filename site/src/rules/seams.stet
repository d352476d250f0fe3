// What the bees do where two patches meet. They plug the gaps, and then even out the cells.
import ./growth { grow }
import ./neighbors { ring_around }
import ./plan { Plan }
import ./polygon
import ./sheet { Sheet, Site }

pub const rounds = 10

// The sheet as it is when the patches have met, and then after each round of relaxing.
pub fn build(plan: Plan) -> List<Sheet> {
  claim result.size == rounds + 1
  claim every sheet in result {
    sheet.ground.least_width == plan.worker_width * plan.squeeze / 100
  }

  // Every cell is still where its patch put it, unless it was by a line when the patches met.
  claim extends(grow(plan), result[0])
  claim every sheet in result { differs_only_by_meeting_lines(result[0], sheet) }

  var sheet = grow(plan)
  plug_gaps(edit sheet)
  relax(sheet, loose_cells(sheet))
}

spec fn extends(before: Sheet, after: Sheet) -> Bool {
  after.sites.size >= before.sites.size
    and every id, center in before.ground.centers { after.ground.centers[id] == center }
}

spec fn differs_only_by_meeting_lines(before: Sheet, after: Sheet) -> Bool {
  identical(after.sites, before.sites) and every id, center in before.ground.centers {
    after.ground.centers[id] == center or is_by_meeting_line(before, id)
  }
}

// Whether a cell is on a meeting line, or next to one that is.
spec fn is_by_meeting_line(sheet: Sheet, id: Size) -> Bool {
  is_on_meeting_line(sheet, id) or any other in 0..sheet.sites.size {
    is_on_meeting_line(sheet, other) and touches(sheet, other, id)
  }
}

spec fn is_on_meeting_line(sheet: Sheet, id: Size) -> Bool {
  any other in 0..sheet.sites.size {
    touches(sheet, id, other) and sheet.sites[other].patch != sheet.sites[id].patch
  }
}

spec fn touches(sheet: Sheet, id: Size, other: Size) -> Bool {
  ring_around(sheet, id) is some(ring) and ring.neighbors.has(other)
}

// Adds a cell in each gap that has room for one, though neither patch's lattice had a place there.
fn plug_gaps(edit sheet: Sheet) {
  claim sheet.ground.least_width == old sheet.ground.least_width
  claim extends(old sheet, sheet)

  // The cells that are added get their turn too.
  var id = 0
  while id < sheet.sites.size {
    if sheet.is_near_frame(id) and ring_around(sheet, id) is some(ring) {
      born = ring.neighbors.map(neighbor => sheet.sites[neighbor].born).max() else 0.0
      site = Site { ..sheet.sites[id], born }
      for triangle in ring.triangles { _ = sheet.add(triangle.hollow(), site) }
    }

    id += 1
  }
}

// The cells that may move: those that touch another patch, and their neighbors.
fn loose_cells(sheet: Sheet) -> List<Size> {
  claim every id in result { is_by_meeting_line(sheet, id) }
  claim every id in 0..sheet.sites.size {
    if sheet.is_near_frame(id) and is_on_meeting_line(sheet, id) { result.has(id) }
  }

  var loose = Set<Size>()
  for id, site in sheet.sites {
    invariant every other in loose { is_by_meeting_line(sheet, other) }
    invariant every other in 0..id {
      if sheet.is_near_frame(other) and is_on_meeting_line(sheet, other) { loose.has(other) }
    }

    if not sheet.is_near_frame(id) { continue }
    ring = ring_around(sheet, id) else continue
    if ring.neighbors.all(neighbor => sheet.sites[neighbor].patch == site.patch) { continue }
    prove is_on_meeting_line(sheet, id)
    loose.add(id)
    spec before = loose
    for neighbor in ring.neighbors {
      invariant every other in loose { is_by_meeting_line(sheet, other) }
      invariant every other in before { loose.has(other) }

      prove touches(sheet, id, neighbor)
      loose.add(neighbor)
    }
  }

  loose.into_list().filter(id => sheet.is_near_frame(id))
}

// In each round, every loose cell moves to the middle of the space that its walls enclose.
fn relax(first: Sheet, loose: [Size]) -> List<Sheet> {
  claim result.size == rounds + 1
  claim identical(result[0], first)
  claim every sheet in result { differs_only_in(loose, first, sheet) }

  var sheet = first, sheets: List<Sheet> = [first]
  for _ in 0..rounds {
    for id in loose {
      ring = ring_around(sheet, id) else continue
      sheet.nudge(id, polygon.centroid(ring.corners()))
    }

    sheets.push(sheet)
  }

  sheets
}

spec fn differs_only_in(loose: [Size], before: Sheet, after: Sheet) -> Bool {
  after.ground.least_width == before.ground.least_width
    and identical(after.sites, before.sites)
    and every id, center in before.ground.centers {
      loose.has(id) or after.ground.centers[id] == center
    }
}
