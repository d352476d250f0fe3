// Paints a scene afresh at its full size, and makes the file to save.
import browser
import ../paint/picture { picture_reach }
import ../paint/scene { Scene }
import ./pdf { Packed }
import ./resolution

// That's 20 cm across, when it's printed at 300 dots to the inch.
const picture_pixels = 2400.0
const picture_density = picture_pixels / (2.0 * picture_reach)

fn painted(scene: Scene, density: F64) -> HTMLCanvasElement {
  canvas = document.create_element("canvas")
  scene.paint(canvas, density)
  canvas
}

// Returns none if the browser can't make it.
pub fn png_of(scene: Scene) -> List<u8>? {
  match scene.product {
    :picture => await encoded(painted(scene, picture_density))
    :label(_) => resolution.recorded_in(try await encoded(painted(scene, resolution.density)))
  }
}

fn encoded(canvas: HTMLCanvasElement) -> List<u8>? {
  blob = try await canvas.blob("image/png")
  (await blob.array_buffer() catch _ { return none }).list()
}

// Returns none if the browser can't make it, or if the scene is a picture and not a label.
pub fn pdf_of(scene: Scene) -> List<u8>? {
  :label(layout) = scene.product else return none
  label = await packed(painted(scene, resolution.density)) catch _ { return none }
  pdf.sheet(scene.design.paper, layout.cut, try label)
}

fn packed(canvas: HTMLCanvasElement) -> Packed? {
  (width, height) = (canvas.width, canvas.height)
  dots = (try canvas.get_context("2d")).get_image_data(0, 0, width, height).data.list()
  var colors = List.filled(3 * width * height, u8(0))
  var opacities = List.filled(width * height, u8(0))
  for dot in 0..width * height {
    for part in 0..3 { colors[3 * dot + part] = dots[4 * dot + part] }
    opacities[dot] = dots[4 * dot + 3]
  }

  Packed { width, height, colors: await deflated(colors), opacities: await deflated(opacities) }
}

fn deflated(bytes: [u8]) -> List<u8> {
  stream = Blob([Uint8Array(bytes)]).stream().pipe_through(CompressionStream(:deflate))
  (await Response(stream).array_buffer()).list()
}
