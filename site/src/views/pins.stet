// The pins lie over the canvas as buttons, so they work by keyboard and are never in a saved
// picture.
import browser
import icons { Icon }
import page
import widgets/toasts
import ../hive
import ../rules/design { Design }
import ../rules/handles { Handle, Place }
import ../rules/plan { Spot, most_starts }
import ../rules/point { Point, units_per_mm }
import ../rules/starts
import ../studio

// Where the middle of the comb is in the window, and how many of the comb's units a pixel covers.
data Sight { x: F64, y: F64, pixel: F64 }

fn Sight.now() -> Sight {
  box = page.rect("#picture") else panic("there's no picture")
  framing = hive.framing
  pixel = framing.width / box.width
  Sight { x: box.x + framing.x / pixel, y: box.y + framing.y / pixel, pixel: pixel / framing.scale }
}

fn Sight.place_at(self, x: F64, y: F64) -> Place {
  Place.nearest((x - @x) * @pixel, (y - @y) * @pixel)
}

// Where a pointer came down in the window, and what was there at that moment.
data Press { pointer: Int, x: F64, y: F64, sight: Sight, handle: Handle? }

var latest_press: Press? = none

// A finger's short drag ends with a click where it began, which its knob may have left by then.
var was_comb_pressed = false

// A press takes any number that was being typed, which can rearrange the label even before an
// element's handler runs. A listener that's added as the page starts comes ahead of that, though
// one from `on.mount` doesn't.
task watch_presses {
  window.on_pointerdown(event => note_press(event), capture: true)
  await until false
}

fn note_press(event: browser.PointerEvent) {
  @latest_press = Press {
    pointer: event.pointer_id,
    x: event.client_x,
    y: event.client_y,
    sight: Sight.now(),
    handle: handle_at(event.client_x, event.client_y),
  }

  @was_comb_pressed = false
}

fn id_of(handle: Handle) -> HtmlName {
  match handle {
    :pin(index) => "pin-{index}"
    :lever(index) => "lever-{index}"
    :nest => "nest"
  }
}

// pins.css draws a ring this wide around each knob, which counts as part of its face.
const ring_pixels = 2.0

// The top one of the faces that are at a place in the window.
fn handle_at(x: F64, y: F64) -> Handle? {
  handles.handles_of(studio.design).last_where(handle => {
    box = page.rect("#{id_of(handle)}") else return false
    radius = box.width / 2.0
    (x - box.x - radius).hypot(y - box.y - radius) <= radius + ring_pixels
  })
}

data Grip { press: Press, handle: Handle, original: Design }

var grip: Grip? = none

// A browser may give a finger's press to any knob near it, so a face that's right under it comes
// first. A second finger takes over from the first.
fn grab(handle: Handle, event: PointerEvent) {
  if event.button != 0 { return }
  press = @latest_press else return
  studio.finish_gesture()
  @grip = Grip { press, handle: press.handle else handle, original: studio.design }
}

fn follow(event: PointerEvent) {
  Grip { press, handle, original } = @grip else return
  if press.pointer != event.id { return }

  // A lever swings around where its pin was. The others keep pace with the pointer on the screen.
  sight = if handle is :lever(_) { press.sight } else { Sight.now() }
  (from, to) = (sight.place_at(press.x, press.y), sight.place_at(event.client_x, event.client_y))
  studio.adjust(it => handles.drag(edit it, original, handle, from, to))
}

pub fn let_go() {
  @grip = none
  studio.finish_gesture()
}

pub fn cancel_drag() {
  if @grip.take() is not none { studio.cancel_gesture() }
}

table arrow(key: Str) -> (Int, Int)? {
  "ArrowLeft"  => (-1, 0)
  "ArrowRight" => (1, 0)
  "ArrowUp"    => (0, -1)
  "ArrowDown"  => (0, 1)
  else         => none
}

fn press_key(handle: Handle, event: KeyEvent) {
  if arrow(event.key) is some((right, down)) {
    event.prevent_default()
    studio.adjust(it => handles.step(edit it, handle, right, down))
  } else if event.key is "Delete" | "Backspace" and not event.repeat and handle is :pin(index) {
    studio.change(it => starts.remove(edit it.plan, index))
  }
}

fn is_on_comb(at: Place) -> Bool { hive.comb.contains(Point.nearest(F64(at.x), F64(at.y))) }

// Adds a start where the comb was pressed, unless the pointer has slid off it. The label may have
// shrunk away from the pointer by now, so this is for clicks anywhere in the picture's space.
pub fn click(event: PointerEvent) {
  press = @latest_press else return
  at = press.sight.place_at(press.x, press.y)
  released_at = press.sight.place_at(event.client_x, event.client_y)
  if not @was_comb_pressed or not is_on_comb(at) or not is_on_comb(released_at) { return }
  if studio.design.plan.starts.size == most_starts {
    toasts.show("A comb can have {most_starts} starts. Remove one to add another.")
  }

  studio.change(it => starts.add(edit it.plan, Spot(at.x, at.y)))
}

pub view Pins() {
  // Undo or Delete can take a pin away in the middle of a drag, which then never hears of its end.
  task end_orphaned_drag {
    restart on studio.design.plan.starts.size

    @grip = none
  }

  // The keyboard's way to do what a click does is the button "Add a start".
  <div
    class="pins"
    class.on-label={studio.design.format != :picture}
    style.--comb-millimeter="{offset(0.0, units_per_mm)}cqw"
    role="presentation"
    on.pointerdown={@was_comb_pressed = event.target_is_self}
  >
    <Placed at={studio.design.nest.at}>
      <Knob
        handle={:nest}
        class="nest"
        aria-label="Brood nest"
        data-tip="Drag to move the brood nest"
      >
        <Icon name={icons.crown}/>
      </Knob>
    </Placed>
    for index, start in studio.design.plan.starts key index {
      <Placed at={start.at}>
        <div class="lever" style.--tilt="{start.tilt}deg">
          <div class="stem"></div>
          <Knob
            handle={:lever(index)}
            aria-label="Lever of start {index + 1}"
            data-tip="Drag to tilt"
          ></Knob>
        </div>
        <Knob handle={:pin(index)} class="start-number" aria-label="Start {index + 1}">
          "{index + 1}"
        </Knob>
      </Placed>
    }
  </div>
}

// How far a coordinate is from the picture's left or top, as a percentage of the picture's width.
// `middle` is how far the middle of the comb is.
fn offset(middle: F64, coordinate: Int) -> F64 {
  100.0 * (middle + F64(coordinate) * hive.framing.scale) / hive.framing.width
}

view Placed(at: Spot, children: view()) {
  <div
    class="placed"
    style.left="{offset(hive.framing.x, at.x)}cqw"
    style.top="{offset(hive.framing.y, at.y)}cqw"
  >
    children()
  </div>
}

view Knob(handle: Handle, children: view(), ...button) {
  <button
    ...
    id={id_of(handle)}
    on.pointerdown={grab(handle, event)}
    on.pointermove={follow(event)}
    on.pointerup={if @grip?.press.pointer == event.id { let_go() }}
    on.pointercancel={if @grip?.press.pointer == event.id { cancel_drag() }}
    on.keydown={press_key(handle, event)}
    on.keyup={if @grip is none { studio.finish_gesture() }}
  >
    children()
  </button>
}
