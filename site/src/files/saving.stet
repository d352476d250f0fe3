// Paints a scene afresh at its full size, and makes the file to save.
import browser
import ../paint/label { picture_reach }
import ../paint/picture { Scene }
import ./resolution

// That's 20 cm across, when it's printed at 300 dots to the inch.
const picture_pixels = 2400.0

fn painted(scene: Scene) -> HTMLCanvasElement {
  canvas = document.create_element("canvas")
  density =
    if scene.layout is none { picture_pixels / (2.0 * picture_reach) } else { resolution.density }
  picture.paint(canvas, density, scene)
  canvas
}

// Returns none if the browser can't make it.
pub fn png_of(scene: Scene) -> List<u8>? {
  blob = try await painted(scene).blob("image/png")
  png = (await blob.array_buffer() catch _ { return none }).list()
  if scene.layout is none { png } else { resolution.recorded_in(png) }
}
