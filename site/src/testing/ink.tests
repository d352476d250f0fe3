// Finds the comb and each line of lettering in a saved label whose backdrop is clear. Lengths are
// in dots, and an area leaves out its right and bottom edges.
import ../rules/layout { Area }
import ./png { Image }

pub fn millimeters(dots: Int) -> F64 { F64(dots) * 25.4 / 600.0 }

pub data Inked { comb: Area, lines: List<Area> }

pub fn inked_in(image: Image) -> Inked {
  var comb: Area? = none, lines = List<Area>()
  for band in rows_in(image, Area { left: 0, top: 0, right: image.width, bottom: image.height }) {
    if millimeters(band.bottom - band.top) < 14.0 or comb is not none {
      lines.push(band)
      continue
    }

    leftmost = columns_in(image, band)[0]
    comb = leftmost
    lines += rows_in(image, Area { ..band, left: leftmost.right })
  }

  Inked { comb: comb else panic("there's no comb"), lines }
}

// The pieces of ink that have blank rows between them.
pub fn rows_in(image: Image, area: Area) -> List<Area> {
  runs(area.top, area.bottom, y => has_ink(image, Area { ..area, top: y, bottom: y + 1 }))
    .map(((top, bottom)) => trimmed(image, Area { ..area, top, bottom }))
}

// The pieces of ink that have blank columns between them, such as a line's letters.
pub fn columns_in(image: Image, area: Area) -> List<Area> {
  runs(area.left, area.right, x => has_ink(image, Area { ..area, left: x, right: x + 1 }))
    .map(((left, right)) => trimmed(image, Area { ..area, left, right }))
}

fn runs(from: Int, to: Int, is_inked: fn(Int) -> Bool) -> List<(Int, Int)> {
  var found = List<(Int, Int)>()
  for at in from..to {
    if not is_inked(at) { continue }
    if found.last()?.1 == at { found[found.size - 1].1 += 1 } else { found.push((at, at + 1)) }
  }

  found
}

fn trimmed(image: Image, take area: Area) -> Area {
  while not has_ink(image, Area { ..area, right: area.left + 1 }) { area.left += 1 }
  while not has_ink(image, Area { ..area, left: area.right - 1 }) { area.right -= 1 }
  while not has_ink(image, Area { ..area, bottom: area.top + 1 }) { area.top += 1 }
  while not has_ink(image, Area { ..area, top: area.bottom - 1 }) { area.bottom -= 1 }
  area
}

fn has_ink(image: Image, area: Area) -> Bool {
  for y in area.top..area.bottom {
    for x in area.left..area.right {
      if image.pixel(x, y).a > 0 { return true }
    }
  }

  false
}

// How tall a letter is in millimeters, leaving out the rows that it only grazes.
pub fn height_of(image: Image, letter: Area) -> F64 {
  solid = runs(letter.top, letter.bottom, y => {
    not runs(letter.left, letter.right, x => image.pixel(x, y).a >= 128).is_empty()
  })

  millimeters(solid[solid.size - 1].1 - solid[0].0)
}
