// The Jar and Lid formats: how a label is framed, and measuring and painting its lettering.
import browser
import ../rules/design { Backdrop }
import ../rules/layout { FigureHeight, Layout, full_scale }
import ../rules/wording { Ink, Part, Passage, em }
import ./framing { Framing }
import ./name { name_color, serif }
import ./pen { Pen, set_direction }

// Type is always measured and painted at this size, and scaled by the pen, since a browser spaces
// its letters a little differently at each size. Much larger type is measured less exactly.
const font_pixels = 200.0

// This leaves out the serif typefaces that have short, old-style figures.
const lining = `"Palatino Linotype", Palatino, "Times New Roman", "Liberation Serif", serif`
const sans = `"Helvetica Neue", Arial, "Liberation Sans", sans-serif`

pub fn framing_of(layout: Layout) -> Framing {
  Layout { cut, comb, .. } = layout
  (width, height) = (F64(cut.width_with_bleed()), F64(cut.height_with_bleed()))
  Framing {
    width,
    height,
    x: width / 2.0 + F64(comb.x),
    y: height / 2.0 + F64(comb.y),
    scale: F64(comb.scale) / F64(full_scale),
  }
}

fn font_of(part: Part) -> Text {
  match part {
    :name => "{font_pixels}px {serif}"
    :small_print => "italic {font_pixels}px {serif}"
    :weight(_) => "{font_pixels}px {lining}"
    :producer | :batch => "{font_pixels}px {sans}"
  }
}

fn color_of(part: Part, backdrop: Backdrop) -> Str {
  if part == :name { return name_color(backdrop) }
  if backdrop == :dark { "#f0c98c" } else { "#6e3a0c" }
}

pub fn measure(pen: Pen, passage: Passage, row: Str) -> Ink {
  pen.font = font_of(passage.part)
  pen.text_align = :left
  set_direction(pen, passage.direction())
  metrics = pen.measure_text(row)
  Ink {
    left: -thousandths(metrics.actual_bounding_box_left),
    top: -thousandths(metrics.actual_bounding_box_ascent),
    right: thousandths(metrics.actual_bounding_box_right),
    bottom: thousandths(metrics.actual_bounding_box_descent),
  }
}

fn thousandths(pixels: F64) -> Int { (pixels * F64(em) / font_pixels).ceil().to_int_clamped() }

pub fn figure_height(pen: Pen) -> FigureHeight {
  var shortest = em
  for digit in 0..=9 {
    figure = Passage { part: :weight(10), text: "{digit}" }
    shortest = min(shortest, -measure(pen, figure, figure.text).top)
  }

  // The browser rounds its measures up, and may round a figure down by a dot as it paints it.
  shortest * 97 / 100
}

// The pen has to be in the label's coordinates.
pub fn paint_lettering(pen: Pen, layout: Layout, backdrop: Backdrop) {
  pen.text_align = :left
  for line in layout.lines {
    scale = F64(line.size) / font_pixels
    pen.save()
    pen.transform(scale, 0, 0, scale, line.x, line.y)
    pen.font = font_of(line.part)
    pen.fill_style = color_of(line.part, backdrop)
    set_direction(pen, line.direction)
    pen.fill_text(line.text, 0, 0)
    pen.restore()
  }
}
