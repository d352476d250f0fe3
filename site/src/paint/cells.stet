// Paints one cell, as it looks with a lamp behind it. Its inside is drawn in the cell's own
// coordinates, where its center is the origin and its walls are about 1 away.
import browser
import math { pi, tau }
import ../rules/cell { Cell }
import ../rules/design { Design, Honey }
import ../rules/stores { Store }
import ./pen { Color, Pen, add_polygon, fill_circle, glow }

const wax = Color(45.0, 100.0, 70.0)
const brood_cap = Color(24.0, 72.0, 24.0)
const open_brood = Color(31.0, 88.0, 36.0)

// Dandelion, willow, horse chestnut, rock rose and lime.
const pollens = [
  Color(25.0, 96.0, 45.0), Color(33.0, 88.0, 42.0), Color(15.0, 76.0, 36.0),
  Color(20.0, 86.0, 41.0), Color(40.0, 72.0, 37.0),
]

// How much of a cell's width is open. The rest is wall.
const opening = 0.87

// The walls are deep, so they're dark against the lamp, and only their top edges catch the light.
// A cell opens out from its center as `growth` goes from 0 to 1.
pub fn paint_walls(pen: Pen, cell: Cell, growth: F64) {
  pen.save()
  pen.transform(growth, 0, 0, growth, cell.center.x, cell.center.y)
  pen.translate(-cell.center.x, -cell.center.y)
  pen.begin_path()
  add_polygon(pen, cell.corners)
  pen.fill_style = "#7c3504"
  pen.fill()
  pen.stroke_style = "#e9a23b"
  pen.line_width = 18
  pen.stroke()
  pen.restore()
}

pub fn paint_empty(pen: Pen, cell: Cell, growth: F64) {
  enter(pen, cell, growth)
  fill_opening(pen, cell, wax, 17.0)
  paint_floor(pen, cell)
  pen.restore()
}

// The content wells up from the cell's center as `fullness` goes from 0 to 1.
pub fn paint_store(pen: Pen, store: Store, design: Design, fullness: F64) {
  enter(pen, store.cell, fullness)
  match store.content {
    :brood => paint_brood(pen, store.cell, store.order * 100.0 / F64(design.nest.brood))
    :pollen => paint_pollen(pen, store.cell)
    :honey => paint_honey(pen, store.cell, design.honey)
  }

  pen.restore()
}

// Honey of any color, with a bright edge whose corners are sharp enough to count.
pub fn paint_gilded(pen: Pen, cell: Cell, color: Color) {
  enter(pen, cell, 1.0)
  fill_opening(pen, cell, color, 12.0)
  paint_floor(pen, cell)
  paint_gleam(pen)
  pen.begin_path()
  for i in 0..=cell.corners.size {
    (x, y) = corner_at(cell, i)
    pen.line_to(x, y)
  }

  pen.line_width = 0.13
  pen.stroke_style = "#ffe696"
  pen.stroke()
  pen.restore()
}

fn enter(pen: Pen, cell: Cell, size: F64) {
  scale = size * F64(cell.site.width) / 2.0
  pen.save()
  pen.transform(scale, 0, 0, scale, cell.center.x, cell.center.y)
}

// A corner of the cell's opening, in the cell's own coordinates.
fn corner_at(cell: Cell, index: Int) -> (F64, F64) {
  corner = cell.corners[index.floor_mod(cell.corners.size)]
  scale = opening * 2.0 / F64(cell.site.width)
  (F64(corner.x - cell.center.x) * scale, F64(corner.y - cell.center.y) * scale)
}

// Fills the opening, whose corners are rounded with wax. It's brightest where it's thinnest.
fn fill_opening(pen: Pen, cell: Cell, color: Color, contrast: F64) {
  pen.begin_path()
  for i in 0..cell.corners.size {
    (before, (x, y), after) = (corner_at(cell, i - 1), corner_at(cell, i), corner_at(cell, i + 1))
    pen.line_to(x + 0.24 * (before.0 - x), y + 0.24 * (before.1 - y))
    pen.quadratic_curve_to(x, y, x + 0.24 * (after.0 - x), y + 0.24 * (after.1 - y))
  }

  shades = [1.0, 0.55, -0.15, -1.5].map(light => color.lit(light * contrast).css())
  pen.fill_style = glow(pen, 0.06, 0.12, 1.15, shades)
  pen.fill()
}

// The walls on the comb's far side show through each floor as a faint Y.
fn paint_floor(pen: Pen, cell: Cell) {
  // Starting from the lowest corner turns every Y in a patch the same way. The slope is one that
  // no whole degree of tilt can tie with.
  lowest = cell.corners.max_by(corner => 115 * corner.y + corner.x) else return
  first = cell.corners.find(lowest) else return
  pen.begin_path()
  for arm in 0..3 {
    (x, y) = corner_at(cell, first + arm * cell.corners.size / 3)
    pen.move_to(0, 0)
    pen.line_to(x, y)
  }

  pen.line_width = 0.1
  pen.stroke_style = "rgb(170 70 0 / 0.16)"
  pen.stroke()
}

fn paint_honey(pen: Pen, cell: Cell, honey: Honey) {
  // Honey from different weeks lies in broad drifts.
  (x, y) = (F64(cell.center.x), F64(cell.center.y))
  drift = (x / 1900.0 + 1.5 * (y / 2300.0).sin()).sin() * (y / 1500.0 + 1.0).cos()
  light = 4.0 * drift + 9.0 * (cell.center.grain(2) - 0.5)
  fill_opening(pen, cell, Color(honey.hue, 100.0, honey.lightness).lit(light), 13.0)
  paint_floor(pen, cell)
  paint_gleam(pen)
}

fn paint_gleam(pen: Pen) {
  stroke_arc(pen, 0.58, 1.12 * pi, 0.26 * pi, 0.09, "rgb(255 250 220 / 0.5)")
}

fn paint_pollen(pen: Pen, cell: Cell) {
  color = pollens[(cell.center.grain(2) * F64(pollens.size)).to_int_clamped(0, pollens.size - 1)]
  fill_opening(pen, cell, color, 10.0)
  for grain in 0..12 {
    // Steps of the golden angle spread the grains evenly.
    angle = tau * cell.center.grain(3) + 2.4 * F64(grain)
    distance = 0.17 * (F64(grain) + 0.4).sqrt()
    pen.fill_style = if grain % 3 == 0 { "rgb(60 10 0 / 0.22)" } else { "rgb(255 225 130 / 0.42)" }
    fill_circle(pen, distance * angle.cos(), distance * angle.sin(), 0.075)
  }
}

// The queen lays from the middle outward, so `youth` runs from 0 for sealed cells to 1 for eggs.
fn paint_brood(pen: Pen, cell: Cell, youth: F64) {
  light = 6.0 * (cell.center.grain(2) - 0.5)
  angle = tau * cell.center.grain(3)
  if youth < 0.55 {
    fill_opening(pen, cell, brood_cap.lit(light), 8.0)
    stroke_arc(pen, 0.52, 1.05 * pi, 0.42 * pi, 0.12, "rgb(255 200 130 / 0.16)")
  } else if youth < 0.85 {
    fill_opening(pen, cell, open_brood.lit(light - 5.0), 9.0)
    plumpness = 1.45 - youth
    stroke_arc(pen, 0.36 * plumpness, angle, 1.3 * pi, 0.42 * plumpness, "rgb(240 195 125 / 0.7)")
    stroke_arc(pen, 0.38 * plumpness, angle, 1.2 * pi, 0.16 * plumpness, "rgb(255 235 190 / 0.5)")
  } else {
    fill_opening(pen, cell, open_brood.lit(light), 11.0)
    stroke_arc(pen, 0.16, angle, 0.45 * pi, 0.13, "rgb(255 235 190 / 0.8)")
  }
}

fn stroke_arc(pen: Pen, radius: F64, from: F64, sweep: F64, width: F64, color: Str) {
  pen.begin_path()
  pen.arc(0, 0, radius, from, from + sweep)
  pen.line_width = width
  pen.stroke_style = color
  pen.stroke()
}
