// The canvas, which is painted again whenever the picture or its size on the screen changes.
import browser
import ../fitting
import ../hive
import ../paint/picture { picture_reach }
import ../playback
import ../rules/format { bleed }
import ../studio
import ./pins { Pins }

fn description() -> Text {
  comb = "A backlit honeycomb. Its outline is: {studio.design.outline.label}."
  :label(layout) = fitting.product else return comb
  if layout.lines.is_empty() { return comb }
  "{comb} The label reads: {layout.lines.map(line => line.text).join("\n")}"
}

// A start can be outside the outline, and so off a label's edge. This is how much room to leave in
// one direction so that its pin is still in reach, as a multiple of the label's width.
fn room_for_pins(length: F64, middle: F64) -> F64 {
  reach = (middle - length / 2.0).abs() + picture_reach * hive.framing.scale
  max(length, 2.0 * reach) / hive.framing.width
}

pub view Easel(shows_pins: Bool) {
  var pixels = 0

  task repaint {
    restart on @pixels, studio.design, playback.progress, fitting.product

    await next_draw()
    canvas = document.element("canvas#picture")
    if @pixels > 0 { hive.scene.paint(canvas, F64(@pixels) / hive.framing.width) }
  }

  fn measure(canvas: HTMLCanvasElement) {
    @pixels = (F64(canvas.client_width) * window.device_pixel_ratio).round().to_int_clamped(0, 2400)
  }

  fn watch_size(canvas: HTMLCanvasElement) {
    ResizeObserver(_ => measure(canvas)).observe(canvas)

    // On another screen, the canvas can be the same size and yet need more pixels.
    loop {
      _ = await window.match_media("(resolution: {window.device_pixel_ratio}dppx)").next_change()
      measure(canvas)
    }
  }

  <div
    class="easel"
    class.see-through={studio.design.backdrop == :clear}
    class.round={fitting.product is :label(layout) and layout.cut is :circle(_)}
    style.--tallness={hive.framing.height / hive.framing.width}
    style.--room-across={room_for_pins(hive.framing.width, hive.framing.x)}
    style.--room-down={room_for_pins(hive.framing.height, hive.framing.y)}
  >
    <canvas
      id="picture"
      role="img"
      aria-label={description()}
      on.mount={await watch_size(element)}
    ></canvas>
    if fitting.product is :label(_) {
      <div
        class="cut-line"
        class.on-dark={studio.design.backdrop == :dark}
        style.inset="{100.0 * F64(bleed) / hive.framing.height}% {100.0 * F64(bleed) / hive.framing.width}%"
      ></div>
    }
    if shows_pins { <Pins/> }
    if not hive.is_sound {
      <p role="alert">"This comb's walls don't fit together. Move a start a little, or undo."</p>
    } else if fitting.is_too_full {
      <p role="alert">"This doesn't all fit. Try a larger label, or fewer words."</p>
    }
  </div>
}
