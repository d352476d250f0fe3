// What the bees do where two patches meet. They plug the gaps, and then even out the cells.
import ./growth { grow }
import ./neighbors { ring_around }
import ./plan { Plan }
import ./polygon
import ./sheet { Sheet, Site }

pub const rounds = 10

// The sheet as it is when the patches have met, and then after each round of relaxing.
pub fn build(plan: Plan) -> List<Sheet> {
  claim result.size == rounds + 1
  claim every sheet in result {
    sheet.ground.least_width == plan.worker_width * plan.squeeze / 100
  }

  var sheet = grow(plan)
  plug_gaps(edit sheet)
  relax(sheet, loose_cells(sheet))
}

// Adds a cell in each gap that has room for one, though neither patch's lattice had a place there.
fn plug_gaps(edit sheet: Sheet) {
  claim sheet.ground.least_width == old sheet.ground.least_width

  // The cells that are added get their turn too.
  var id = 0
  while id < sheet.sites.size {
    if sheet.is_near_frame(id) and ring_around(sheet, id) is some(ring) {
      born = ring.neighbors.map(neighbor => sheet.sites[neighbor].born).max() else 0.0
      site = Site { ..sheet.sites[id], born }
      for triangle in ring.triangles { _ = sheet.add(triangle.hollow(), site) }
    }

    id += 1
  }
}

// The cells that may move: those that touch another patch, and their neighbors.
fn loose_cells(sheet: Sheet) -> List<Size> {
  var loose = Set<Size>()
  for id, site in sheet.sites {
    if not sheet.is_near_frame(id) { continue }
    ring = ring_around(sheet, id) else continue
    if ring.neighbors.all(neighbor => sheet.sites[neighbor].patch == site.patch) { continue }
    loose.add(id)
    for neighbor in ring.neighbors { loose.add(neighbor) }
  }

  loose.into_list().filter(id => sheet.is_near_frame(id))
}

// In each round, every loose cell moves to the middle of the space that its walls enclose.
fn relax(first: Sheet, loose: [Size]) -> List<Sheet> {
  claim result.size == rounds + 1
  claim every sheet in result { differs_only_in(loose, first, sheet) }

  var sheet = first, sheets: List<Sheet> = [first]
  for _ in 0..rounds {
    for id in loose {
      ring = ring_around(sheet, id) else continue
      sheet.nudge(id, polygon.centroid(ring.corners()))
    }

    sheets.push(sheet)
  }

  sheets
}

spec fn differs_only_in(loose: [Size], before: Sheet, after: Sheet) -> Bool {
  after.ground.least_width == before.ground.least_width
    and after.sites.size == before.sites.size
    and every id, center in before.ground.centers {
      loose.has(id) or after.ground.centers[id] == center
    }
}
