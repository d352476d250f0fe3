// A mouse or a finger on the picture. Places here are in pixels from the top left of the space that
// the picture is in, which stays put when a label changes its shape.
import test_tabs { BrowserTab, css, open_blank_tab }
import ./tabs { let_it_paint }

pub type Pointer = mouse | finger
pub data Pixel { x: F64, y: F64 }

pub data Hand { tab: BrowserTab, pointer: Pointer }

pub fn mouse_on(tab: BrowserTab) -> Hand { Hand { tab, pointer: :mouse } }

// Opens a page that shows Three ways, on a laptop or on a phone.
pub fn Hand.new(pointer: Pointer) -> Hand {
  tab = open_blank_tab()
  tab.set_reduced_motion(true)
  if pointer == :finger { tab.add_touch_screen() }
  tab.visit("/")
  match pointer {
    :mouse => tab.resize(1440, 900)
    :finger => tab.resize(390, 800)
  }

  let_it_paint()
  Hand { tab, pointer }
}

pub fn Hand.press(self, at: Pixel) {
  match @pointer {
    :mouse => {
      @move_to(at)
      @tab.pointer_down()
    }
    :finger => @tab.finger_down(css(".picture-space"), at.x, at.y)
  }
}

pub fn Hand.move_to(self, at: Pixel) {
  match @pointer {
    :mouse => @tab.point_at(css(".picture-space"), at.x, at.y)
    :finger => @tab.finger_move(css(".picture-space"), at.x, at.y)
  }
}

pub fn Hand.let_go(self) {
  match @pointer {
    :mouse => @tab.pointer_up()
    :finger => @tab.finger_up()
  }
}

pub fn Hand.click(self, at: Pixel) {
  @press(at)
  @let_go()
}

pub fn Hand.drag(self, from: Pixel, to: Pixel) {
  @press(from)
  @move_to(to)
  @let_go()
}

// The pixel over a place on a Picture, given in millimeters from the middle of the comb. A Picture
// is 152 mm wide, and that middle is 76 mm from its left and its top.
pub fn Hand.over(self, x: F64, y: F64) -> Pixel {
  (canvas, space) = (@tab.bounding_box(css("canvas")), @tab.bounding_box(css(".picture-space")))
  scale = canvas.width / 152.0
  Pixel { x: canvas.x - space.x, y: canvas.y - space.y }.plus(
    (x + 76.0) * scale,
    (y + 76.0) * scale,
  )
}

pub fn Hand.middle_of(self, target: Str) -> Pixel {
  (box, space) = (@tab.bounding_box(target), @tab.bounding_box(css(".picture-space")))
  Pixel { x: box.x + box.width / 2.0 - space.x, y: box.y + box.height / 2.0 - space.y }
}

pub fn Pixel.plus(self, right: F64, down: F64) -> Pixel { Pixel { x: @x + right, y: @y + down } }

pub fn Pixel.is_near(self, other: Pixel) -> Bool { (@x - other.x).hypot(@y - other.y) < 1.5 }

// Where it is after swinging clockwise around a pin, and going `outward` pixels away from it.
pub fn Pixel.swung(self, pin: Pixel, degrees: F64, outward: F64 = 0.0) -> Pixel {
  (right, down) = (@x - pin.x, @y - pin.y)
  angle = down.atan2(right) + degrees.to_radians()
  radius = right.hypot(down) + outward
  pin.plus(radius * angle.cos(), radius * angle.sin())
}
