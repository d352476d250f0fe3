// Bees keep their brood in the middle of the nest, pollen around it, and honey beyond that.
import json { Json }
import ./cell { Cell }
import ./plan { Spot }
import ./point { Point }

pub type Content = brood | pollen | honey

// These are percentages of the cells. The rest hold honey.
pub type BroodShare = Int where 0 <= it <= 60
pub type PollenShare = Int where 0 <= it <= 40

pub data Nest { at: Spot = Spot(0, 1500), brood: BroodShare = 14, pollen: PollenShare = 10 }
pub Nest is Json

pub data Store {
  cell: Cell,
  content: Content,
  // The share of the cells that are filled before this one, from 0 to 1.
  order: F64,
}

// Gives each cell its content, from the nest outward.
pub fn fill(cells: [Cell], nest: Nest) -> List<Store> {
  claim result.size == cells.size
  claim every i in 1..result.size { Int(result[i - 1].content) <= Int(result[i].content) }

  outward =
    cells.map(cell => (remoteness(cell.center, nest.at.point()), cell)).sorted_by(entry => entry.0)
  List.filled_by(outward.size, rank => Store {
    cell: outward[rank].1,
    content: content_at(rank, cells.size, nest),
    order: F64(rank) / F64(cells.size),
  })
}

fn content_at(rank: Int, total: Size, nest: Nest) -> Content {
  if rank < total * nest.brood / 100 { return :brood }
  if rank < total * (nest.brood + nest.pollen) / 100 { :pollen } else { :honey }
}

// A nest is a little wider than it's tall, and its bands have ragged edges.
fn remoteness(center: Point, nest: Point) -> Int {
  distance = (0.85 * F64(center.x - nest.x)).hypot(F64(center.y - nest.y))
  (distance + 600.0 * center.grain(1)).to_int_clamped()
}
