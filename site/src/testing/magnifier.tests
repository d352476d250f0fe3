// Reads a color at a place in the comb, from the canvas or from a saved picture. Places are in the
// comb's own units, which are hundredths of a millimeter from its middle.
import test_tabs { BrowserTab, TestColor, css }
import ../rules/point { Point }
import ./png { Image }

pub type Source = canvas(BrowserTab) | file(Image)

// The middle of the comb is `x` and `y` pixels from the top left, and a unit is `scale` pixels.
pub data Magnifier { source: Source, x: F64, y: F64, scale: F64 }

// This and `on_file` are for the Picture format. It follows the canvas as that's painted again, but
// not if it's resized.
pub fn on_canvas(tab: BrowserTab) -> Magnifier {
  on_picture(:canvas(tab), tab.bounding_box(css("canvas")).width)
}

pub fn on_file(image: Image) -> Magnifier { on_picture(:file(image), F64(image.width)) }

// A Picture is 152 mm wide, and the middle of its comb is 76 mm from its left and its top.
fn on_picture(take source: Source, width: F64) -> Magnifier {
  Magnifier { source, x: width / 2.0, y: width / 2.0, scale: width / 15_200.0 }
}

pub fn Magnifier.color_at(self, point: Point) -> TestColor {
  (left, top) = (@x + F64(point.x) * @scale, @y + F64(point.y) * @scale)
  match @source {
    :canvas(tab) => tab.color_at(css("canvas"), left, top)
    :file(image) => image.pixel(left.to_int_clamped(), top.to_int_clamped())
  }
}
