// What the overlay says: each cell's shape, and how many there are of each.
import ./cell { Cell }

pub table Shape | label: Str {
  five          | "Five sides"
  six           | "Six sides"
  seven         | "Seven sides"
  rare          | "Rarer shapes"
}

pub fn shape_of(cell: Cell) -> Shape {
  match cell.sides.size {
    5 => :five
    6 => :six
    7 => :seven
    else => :rare
  }
}

pub fn count(cells: [Cell], shape: Shape) -> Int {
  claim if shape == :five { result == cells.count(cell => cell.corners.size == 5) }
  claim if shape == :six { result == cells.count(cell => cell.corners.size == 6) }
  claim if shape == :seven { result == cells.count(cell => cell.corners.size == 7) }
  claim if shape == :rare {
    result == cells.count(cell => cell.corners.size < 5 or cell.corners.size > 7)
  }

  cells.count(cell => shape_of(cell) == shape)
}

// The cells that the overlay marks.
pub fn odd_cells(cells: [Cell]) -> List<Cell> {
  claim identical(result, cells.filter(cell => cell.corners.size != 6))

  cells.filter(cell => shape_of(cell) != :six)
}
