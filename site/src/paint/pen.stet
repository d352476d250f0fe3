// Small helpers for drawing on a canvas.
import browser
import math { tau }
import ../rules/direction { Direction }
import ../rules/point { Point }

pub type Pen = CanvasRenderingContext2D

pub data Color { hue: F64, saturation: F64, lightness: F64 }

pub fn Color.new(hue: F64, saturation: F64, lightness: F64) -> Color {
  Color { hue, saturation, lightness }
}

// The color with more or less light behind it. Wax and honey turn redder as they darken.
pub fn Color.lit(self, light: F64) -> Color {
  Color(@hue + 0.42 * light, @saturation, @lightness + light)
}

pub fn Color.css(self) -> Text { "hsl({@hue.round()} {@saturation}% {@lightness.round()}%)" }

pub fn set_direction(pen: Pen, direction: Direction) {
  pen.direction = match direction {
    :left_to_right => :ltr
    :right_to_left => :rtl
  }
}

// Adds a polygon to the pen's path.
pub fn add_polygon(pen: Pen, corners: [Point]) {
  last = corners.last() else return
  pen.move_to(last.x, last.y)
  for corner in corners { pen.line_to(corner.x, corner.y) }
}

pub fn fill_circle(pen: Pen, x: F64, y: F64, radius: F64) {
  pen.begin_path()
  pen.arc(x, y, radius, 0, tau)
  pen.fill()
}

// A gradient that runs through some colors, from a place outward.
pub fn glow(pen: Pen, x: F64, y: F64, radius: F64, colors: [Text]) -> CanvasGradient {
  gradient = pen.create_radial_gradient(x, y, 0, x, y, radius)
  for i, color in colors {
    gradient.add_color_stop(F64(i) / F64(colors.size - 1), color)
  }

  gradient
}
