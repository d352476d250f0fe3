// The label that the comb sits on: its size, its backdrop and its lettering.
import browser
import ../rules/design { Design }
import ./pen { Pen, glow }

// The picture reaches this far left, right and up from the middle of the comb.
pub const picture_reach = 7600.0
const lettering_height = 2280.0
const serif = `"Iowan Old Style", "Palatino Linotype", Palatino, Georgia, "Liberation Serif", serif`

// The picture's height, divided by its width. It's square until there's lettering to make room for.
pub fn tallness(design: Design) -> F64 {
  is_bare = design.title.is_blank() and design.subtitle.is_blank()
  if is_bare { 1.0 } else { 1.0 + lettering_height / (2.0 * picture_reach) }
}

// Fills the whole picture, however tall it is.
pub fn cover(pen: Pen) {
  pen.fill_rect(-picture_reach, -picture_reach, 2.0 * picture_reach, 3.0 * picture_reach)
}

pub fn paint_backdrop(pen: Pen, design: Design) {
  pen.fill_style = match design.backdrop {
    :dark => glow(pen, 0.0, 0.0, 12_000.0, ["#6b3406", "#452004", "#1f0f04", "#120903"])
    :paper => glow(pen, 0.0, 0.0, 12_000.0, ["#fff9e8", "#fdf4dc", "#f3e2ba"])
    :clear => return
  }

  cover(pen)
}

pub fn paint_lettering(pen: Pen, design: Design) {
  is_dark = design.backdrop == :dark
  pen.fill_style = if is_dark { "#ffd77a" } else { "#4a2206" }
  write_line(
    pen,
    design.title,
    "normal",
    1200.0,
    if design.subtitle.is_blank() { 8550 } else { 8150 },
  )
  pen.fill_style = if is_dark { "#d9a760" } else { "#8a4f14" }
  write_line(
    pen,
    design.subtitle,
    "italic",
    520.0,
    if design.title.is_blank() { 8350 } else { 9050 },
  )
}

// A long line is set smaller, so that it fits.
fn write_line(pen: Pen, line: Str, style: Str, largest: F64, baseline: Int) {
  text = line.trim()
  if text.is_empty() { return }
  pen.font = "{style} {largest}px {serif}"
  size = largest * min(1.0, 1.7 * picture_reach / pen.measure_text(text).width)
  pen.font = "{style} {size}px {serif}"
  pen.text_align = :center
  pen.fill_text(text, 0, baseline)
}
