// A design is all that a person chooses. The same design always gives the same picture.
import ./outline { Outline }
import ./plan { Plan }
import ./stores { Nest }

// The hue and the lightness are those of the honey with the lamp behind it.
pub table Honey | label: Str | hue: F64 | lightness: F64 {
  acacia        | "Acacia"   | 44.0     | 58.0
  clover        | "Clover"   | 37.0     | 51.0
  heather       | "Heather"  | 28.0     | 44.0
}

pub data Design {
  plan: Plan,
  outline: Outline = :hexagon,
  nest: Nest = Nest {},
  honey: Honey = :clover,
  marks_odd_cells: Bool = true,
  traces_lines: Bool = false,
}
