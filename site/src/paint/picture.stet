// The Picture format: the comb at its natural size, over any name and small print. Lengths are in
// the comb's own units, from its middle.
import browser
import ../rules/design { Design }
import ../rules/direction { direction_of }
import ./framing { Framing }
import ./name { name_color, serif }
import ./pen { Pen, set_direction }

// The picture reaches this far left, right and up from the middle of the comb.
pub const picture_reach = 7600.0

// Lettering makes it this much taller.
const lettering_height = 2280.0

const name_size = 1200.0
const small_print_size = 520.0

// How far down each line's baseline is. A line that's alone sits between where the two would be.
const name_baseline = 8150
const small_print_baseline = 9050
const lone_name_baseline = 8550
const lone_small_print_baseline = 8350

pub fn framing_of(design: Design) -> Framing {
  side = 2.0 * picture_reach
  is_bare = design.title.is_blank() and design.subtitle.is_blank()
  tallness = if is_bare { 1.0 } else { 1.0 + lettering_height / side }
  Framing { width: side, height: side * tallness, x: picture_reach, y: picture_reach, scale: 1.0 }
}

// The pen has to be in the comb's coordinates.
pub fn paint_lettering(pen: Pen, design: Design) {
  (name_at, small_print_at) = if design.title.is_blank() or design.subtitle.is_blank() {
    (lone_name_baseline, lone_small_print_baseline)
  } else {
    (name_baseline, small_print_baseline)
  }

  pen.fill_style = name_color(design.backdrop)
  write_line(pen, design.title, "normal", name_size, name_at)
  pen.fill_style = if design.backdrop == :dark { "#d9a760" } else { "#8a4f14" }
  write_line(pen, design.subtitle, "italic", small_print_size, small_print_at)
}

// A long line is set smaller, so that it fits.
fn write_line(pen: Pen, line: Str, style: Str, largest: F64, baseline: Int) {
  text = line.trim()
  if text.is_empty() { return }
  set_direction(pen, direction_of(text))
  pen.font = "{style} {largest}px {serif}"
  size = largest * min(1.0, 1.7 * picture_reach / pen.measure_text(text).width)
  pen.font = "{style} {size}px {serif}"
  pen.text_align = :center
  pen.fill_text(text, 0, baseline)
}
