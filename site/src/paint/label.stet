// Measures and paints the lettering of a jar or lid label.
import browser
import ../rules/design { Backdrop }
import ../rules/layout { FigureHeight, Line }
import ../rules/wording { Ink, Part, Passage, em }
import ./pen { Pen, set_direction }
import ./picture { serif }

// Type is always measured and painted at this size, and scaled by the pen, since a browser spaces
// its letters a little differently at each size. Much larger type is measured less exactly.
const font_pixels = 200.0

// This leaves out the serif typefaces that have short, old-style figures.
const lining = `"Palatino Linotype", Palatino, "Times New Roman", "Liberation Serif", serif`
const sans = `"Helvetica Neue", Arial, "Liberation Sans", sans-serif`

fn font_of(part: Part) -> Text {
  match part {
    :name => "{font_pixels}px {serif}"
    :small_print => "italic {font_pixels}px {serif}"
    :weight(_) => "{font_pixels}px {lining}"
    :producer | :batch => "{font_pixels}px {sans}"
  }
}

table color_of(part: Part, backdrop: Backdrop) -> Str {
  :name | :dark => "#ffd77a"
  _     | :dark => "#f0c98c"
  :name | _     => "#4a2206"
  _     | _     => "#6e3a0c"
}

pub fn measure(pen: Pen, passage: Passage, row: Str) -> Ink {
  pen.font = font_of(passage.part)
  pen.text_align = :left
  set_direction(pen, passage.direction())
  metrics = pen.measure_text(row)
  Ink {
    left: -thousandths(metrics.actual_bounding_box_left),
    top: -thousandths(metrics.actual_bounding_box_ascent),
    right: thousandths(metrics.actual_bounding_box_right),
    bottom: thousandths(metrics.actual_bounding_box_descent),
  }
}

fn thousandths(pixels: F64) -> Int { (pixels * F64(em) / font_pixels).ceil().to_int_clamped() }

pub fn figure_height(pen: Pen) -> FigureHeight {
  var shortest = em
  for digit in 0..=9 {
    figure = Passage { part: :weight(10), text: "{digit}" }
    shortest = min(shortest, -measure(pen, figure, figure.text).top)
  }

  // The browser rounds its measures up, and may round a figure down by a dot as it paints it.
  shortest * 97 / 100
}

// The pen has to be in the label's coordinates.
pub fn paint(pen: Pen, lines: [Line], backdrop: Backdrop) {
  pen.text_align = :left
  for line in lines {
    scale = F64(line.size) / font_pixels
    pen.save()
    pen.transform(scale, 0, 0, scale, line.x, line.y)
    pen.font = font_of(line.part)
    pen.fill_style = color_of(line.part, backdrop)
    set_direction(pen, line.direction)
    pen.fill_text(line.text, 0, 0)
    pen.restore()
  }
}
