// The Picture format: its size, its backdrop and its lettering.
import browser
import ../rules/design { Design }
import ../rules/direction { direction_of }
import ../rules/layout { Layout, full_scale }
import ./pen { Pen, glow, set_direction }

// The picture reaches this far left, right and up from the middle of the comb.
pub const picture_reach = 7600.0
const lettering_height = 2280.0

pub const serif =
  `"Iowan Old Style", "Palatino Linotype", Palatino, Georgia, "Liberation Serif", serif`

// The picture's height, divided by its width. It's square until there's lettering to make room for.
fn tallness(design: Design) -> F64 {
  is_bare = design.title.is_blank() and design.subtitle.is_blank()
  if is_bare { 1.0 } else { 1.0 + lettering_height / (2.0 * picture_reach) }
}

// The size of what's painted, and where the middle of the comb is from its top left, in hundredths
// of a millimeter. The comb is `scale` times its natural size.
pub data Framing { width: F64, height: F64, x: F64, y: F64, scale: F64 }

// With no layout, it's a picture.
pub fn Framing.new(design: Design, layout: Layout?) -> Framing {
  side = 2.0 * picture_reach
  Layout { cut, comb, .. } = layout else return Framing {
    width: side,
    height: side * tallness(design),
    x: picture_reach,
    y: picture_reach,
    scale: 1.0,
  }

  (width, height) = (F64(cut.width_with_bleed()), F64(cut.height_with_bleed()))
  Framing {
    width,
    height,
    x: width / 2.0 + F64(comb.x),
    y: height / 2.0 + F64(comb.y),
    scale: F64(comb.scale) / F64(full_scale),
  }
}

// Fills the whole comb, and more.
pub fn cover(pen: Pen) {
  pen.fill_rect(-picture_reach, -picture_reach, 2.0 * picture_reach, 3.0 * picture_reach)
}

pub fn paint_backdrop(pen: Pen, design: Design, framing: Framing) {
  diagonal = framing.width.hypot(framing.height) / framing.scale
  radius = if design.format == :picture { 12_000.0 } else { 0.8 * diagonal }
  pen.fill_style = match design.backdrop {
    :dark => glow(pen, 0.0, 0.0, radius, ["#6b3406", "#452004", "#1f0f04", "#120903"])
    :paper => glow(pen, 0.0, 0.0, radius, ["#fff9e8", "#fdf4dc", "#f3e2ba"])
    :clear => return
  }

  // This goes well past every edge, since the canvas is rounded to whole pixels.
  pen.fill_rect(-diagonal, -diagonal, 2.0 * diagonal, 2.0 * diagonal)
}

// A picture's name and small print, under the comb.
pub fn paint_lettering(pen: Pen, design: Design) {
  is_dark = design.backdrop == :dark
  pen.fill_style = if is_dark { "#ffd77a" } else { "#4a2206" }
  write_line(
    pen,
    design.title,
    "normal",
    1200.0,
    if design.subtitle.is_blank() { 8550 } else { 8150 },
  )
  pen.fill_style = if is_dark { "#d9a760" } else { "#8a4f14" }
  write_line(
    pen,
    design.subtitle,
    "italic",
    520.0,
    if design.title.is_blank() { 8350 } else { 9050 },
  )
}

// A long line is set smaller, so that it fits.
fn write_line(pen: Pen, line: Str, style: Str, largest: F64, baseline: Int) {
  text = line.trim()
  if text.is_empty() { return }
  set_direction(pen, direction_of(text))
  pen.font = "{style} {largest}px {serif}"
  size = largest * min(1.0, 1.7 * picture_reach / pen.measure_text(text).width)
  pen.font = "{style} {size}px {serif}"
  pen.text_align = :center
  pen.fill_text(text, 0, baseline)
}
