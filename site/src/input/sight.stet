// Turns a place in the window into a place in the comb.
import page
import ../hive
import ../rules/handles { Place }

// Where the middle of the comb is in the window, and how many of the comb's units a pixel covers.
pub type Sight { x: F64, y: F64, pixel: F64 }

pub fn Sight.now() -> Sight {
  box = page.rect("#picture") else panic("there's no picture")
  framing = hive.framing
  pixel = framing.width / box.width
  Sight { x: box.x + framing.x / pixel, y: box.y + framing.y / pixel, pixel: pixel / framing.scale }
}

pub fn Sight.place_at(self, x: F64, y: F64) -> Place {
  Place.nearest((x - @x) * @pixel, (y - @y) * @pixel)
}
