// What was under the pointer as it last came down. A drag and a click are both measured from that.
import browser
import page
import ../rules/handles { Handle, handles_of }
import ../studio
import ./sight { Sight }

// `x` and `y` are in the window.
pub data Press {
  pointer: Int,
  x: F64,
  y: F64,
  sight: Sight,
  // The top knob whose face is right under the pointer.
  face: Handle?,
  // Whether the browser gave it to the layer that the knobs lie in, and not to one of them. There's
  // no such layer while the pins are hidden.
  is_between_knobs: Bool,
}

pub var latest: Press? = none

// A press takes any number that was being typed, which can rearrange the label even before an
// element's handler runs. A listener that's added as the page starts comes ahead of that, though
// one from `on.mount` doesn't.
task watch {
  window.on_pointerdown(event => note(event), capture: true)
  await until false
}

fn note(event: browser.PointerEvent) {
  @latest = Press {
    pointer: event.pointer_id,
    x: event.client_x,
    y: event.client_y,
    sight: Sight.now(),
    face: face_at(event.client_x, event.client_y),
    is_between_knobs: event.target?.as<Element>()?.id == layer_id,
  }
}

// The views give these ids to the knobs' layer, and to each knob.
pub const layer_id: Literal = "pins"

pub fn id_of(handle: Handle) -> HtmlName {
  match handle {
    :pin(index) => "pin-{index}"
    :lever(index) => "lever-{index}"
    :nest => "nest"
  }
}

// pins.css draws a ring this wide around each knob, which counts as part of its face.
const ring_pixels = 2.0

fn face_at(x: F64, y: F64) -> Handle? {
  handles_of(studio.design).last_where(handle => {
    box = page.rect("#{id_of(handle)}") else return false
    radius = box.width / 2.0
    (x - box.x - radius).hypot(y - box.y - radius) <= radius + ring_pixels
  })
}
