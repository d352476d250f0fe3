// The canvas, which is painted again whenever the picture or its size on the screen changes.
import browser
import ../hive
import ../paint/label
import ../paint/picture
import ../playback
import ../studio
import ./pins { Pins }

pub view Easel(shows_pins: Bool) {
  var pixels = 0

  task repaint {
    restart on @pixels, studio.design, playback.progress

    await next_draw()
    canvas = document.element("canvas#picture")
    if @pixels > 0 { picture.paint(canvas, @pixels, hive.scene) }
  }

  fn measure(canvas: HTMLCanvasElement) {
    @pixels = (F64(canvas.client_width) * window.device_pixel_ratio).round().to_int_clamped(0, 2400)
  }

  fn watch_size(canvas: HTMLCanvasElement) {
    ResizeObserver(_ => measure(canvas)).observe(canvas)

    // On another screen, the canvas can be the same size and yet need more pixels.
    loop {
      _ = await window.match_media("(resolution: {window.device_pixel_ratio}dppx)").next_change()
      measure(canvas)
    }
  }

  <div
    class="easel"
    class.see-through={studio.design.backdrop == :clear}
    style.--tallness={label.tallness(studio.design)}
  >
    <canvas
      id="picture"
      role="img"
      aria-label="A backlit honeycomb. Its outline is: {studio.design.outline.label}."
      on.mount={await watch_size(element)}
    ></canvas>
    if shows_pins { <Pins/> }
    if not hive.is_sound {
      <p role="alert">"This comb's walls don't fit together. Move a start a little, or undo."</p>
    }
  </div>
}
