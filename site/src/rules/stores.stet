// Bees keep their brood in the middle of the nest, pollen around it, and honey beyond that.
import json { Json }
import ./cell { Cell }
import ./plan { Spot }
import ./point { Point }

pub type Content = brood | pollen | honey

// These are percentages of the cells. The rest hold honey.
pub type BroodShare = Int where 0 <= it <= 60
pub type PollenShare = Int where 0 <= it <= 40

pub data Nest { at: Spot = Spot(0, 1500), brood: BroodShare = 14, pollen: PollenShare = 10 }
pub Nest is Json

pub data Store {
  cell: Cell,
  content: Content,
  // The share of the cells that are filled before this one, from 0 to 1.
  order: F64,
}

// Gives each cell its content, from the nest outward.
pub fn fill(cells: [Cell], nest: Nest) -> List<Store> {
  claim result.size == cells.size
  claim every i in 1..result.size { Int(result[i - 1].content) <= Int(result[i].content) }

  // No cell is filled twice, and none is left out.
  claim is_permutation(result.map(store => store.cell), cells)

  // Each content gets its share, rounded down where its band ends.
  claim result.count(store => store.content == :brood) == cells.size * nest.brood / 100
  claim result.count(store => store.content != :honey)
    == cells.size * (nest.brood + nest.pollen) / 100

  claim every i in 1..result.size {
    remoteness(result[i - 1].cell.center, nest.at.point())
      <= remoteness(result[i].cell.center, nest.at.point())
  }

  outward = outward_from(nest.at.point(), cells)
  var stores = List<Store>()
  for rank, entry in outward {
    invariant identical(stores.map(store => store.cell), outward[..rank].map(each => each.1))
    invariant stores.count(store => store.content == :brood)
      == min(rank, cells.size * nest.brood / 100)
    invariant stores.count(store => store.content != :honey)
      == min(rank, cells.size * (nest.brood + nest.pollen) / 100)

    stores.push(Store {
      cell: entry.1,
      content: content_at(rank, cells.size, nest),
      order: F64(rank) / F64(cells.size),
    })
  }

  stores
}

// The cells, each with its remoteness from the nest, nearest first.
fn outward_from(nest: Point, cells: [Cell]) -> List<(Int, Cell)> {
  claim result.size == cells.size and is_permutation(result.map(entry => entry.1), cells)
  claim every entry in result { entry.0 == remoteness(entry.1.center, nest) }
  claim every i in 1..result.size { result[i - 1].0 <= result[i].0 }

  var entries = cells.map(cell => (remoteness(cell.center, nest), cell))
  spec unsorted = entries
  entries.sort_by(entry => entry.0)
  prove identical(unsorted.map(entry => entry.1), cells)
  entries
}

fn content_at(rank: Int, total: Size, nest: Nest) -> Content {
  if rank < total * nest.brood / 100 { return :brood }
  if rank < total * (nest.brood + nest.pollen) / 100 { :pollen } else { :honey }
}

// A nest is a little wider than it's tall, and its bands have ragged edges.
fn remoteness(center: Point, nest: Point) -> Int {
  distance = (0.85 * F64(center.x - nest.x)).hypot(F64(center.y - nest.y))
  (distance + 600.0 * center.grain(1)).to_int_clamped()
}
