// The pins lie over the canvas as buttons, so they work by keyboard and are never in a saved
// picture.
import icons { Icon }
import page
import widgets/toasts
import ../hive
import ../rules/design { Design }
import ../rules/handles { Handle, Place }
import ../rules/plan { Spot, most_starts }
import ../rules/point { Point, units_per_mm }
import ../rules/starts
import ../studio

data Grip { pointer: Int, handle: Handle, from: Place, original: Design }

var grip: Grip? = none

// The place in the comb that a pointer is over.
fn place_of(event: PointerEvent) -> Place {
  box = page.rect("#picture") else panic("there's no picture")
  framing = hive.framing
  pixel = framing.width / box.width
  Place.nearest(
    ((event.client_x - box.x) * pixel - framing.x) / framing.scale,
    ((event.client_y - box.y) * pixel - framing.y) / framing.scale,
  )
}

// A second finger takes over from the first.
fn grab(handle: Handle, event: PointerEvent) {
  if event.button != 0 { return }
  studio.finish_gesture()
  @grip = Grip { pointer: event.id, handle, from: place_of(event), original: studio.design }
}

fn follow(event: PointerEvent) {
  held = @grip else return
  if held.pointer != event.id { return }
  to = place_of(event)
  studio.adjust(it => handles.drag(edit it, held.original, held.handle, held.from, to))
}

pub fn let_go() {
  @grip = none
  studio.finish_gesture()
}

pub fn cancel_drag() {
  if @grip.take() is not none { studio.cancel_gesture() }
}

table arrow(key: Str) -> (Int, Int)? {
  "ArrowLeft"  => (-1, 0)
  "ArrowRight" => (1, 0)
  "ArrowUp"    => (0, -1)
  "ArrowDown"  => (0, 1)
  else         => none
}

fn press_key(handle: Handle, event: KeyEvent) {
  if arrow(event.key) is some((right, down)) {
    event.prevent_default()
    studio.adjust(it => handles.step(edit it, handle, right, down))
  } else if event.key is "Delete" | "Backspace" and not event.repeat and handle is :pin(index) {
    studio.change(it => starts.remove(edit it.plan, index))
  }
}

fn add_start(at: Place) {
  if not hive.comb.contains(Point.nearest(F64(at.x), F64(at.y))) { return }
  if studio.design.plan.starts.size == most_starts {
    toasts.show("A comb can have {most_starts} starts. Remove one to add another.")
  }

  studio.change(it => starts.add(edit it.plan, Spot(at.x, at.y)))
}

pub view Pins() {
  // A finger's short drag ends with a click where it began, which its knob may have left by then.
  var was_comb_pressed = false

  // Undo or Delete can take a pin away in the middle of a drag, which then never hears of its end.
  task end_orphaned_drag {
    restart on studio.design.plan.starts.size

    @grip = none
  }

  // The keyboard's way to do what a click does is the button "Add a start".
  <div
    class="pins"
    class.on-label={studio.design.format != :picture}
    style.--comb-millimeter="{offset(0.0, units_per_mm)}cqw"
    role="presentation"
    on.pointerdown={@was_comb_pressed = event.target_is_self}
    on.click={if event.target_is_self and @was_comb_pressed { add_start(place_of(event)) }}
  >
    <Placed at={studio.design.nest.at}>
      <Knob
        handle={:nest}
        class="nest"
        aria-label="Brood nest"
        data-tip="Drag to move the brood nest"
      >
        <Icon name={icons.crown}/>
      </Knob>
    </Placed>
    for index, start in studio.design.plan.starts key index {
      <Placed at={start.at}>
        <div class="lever" style.rotate="{start.tilt}deg">
          <Knob
            handle={:lever(index)}
            aria-label="Lever of start {index + 1}"
            data-tip="Drag to tilt"
          ></Knob>
        </div>
        <Knob handle={:pin(index)} class="start-number" aria-label="Start {index + 1}">
          "{index + 1}"
        </Knob>
      </Placed>
    }
  </div>
}

// How far a coordinate is from the picture's left or top, as a percentage of the picture's width.
// `middle` is how far the middle of the comb is.
fn offset(middle: F64, coordinate: Int) -> F64 {
  100.0 * (middle + F64(coordinate) * hive.framing.scale) / hive.framing.width
}

view Placed(at: Spot, children: view()) {
  <div
    class="placed"
    style.left="{offset(hive.framing.x, at.x)}cqw"
    style.top="{offset(hive.framing.y, at.y)}cqw"
  >
    children()
  </div>
}

view Knob(handle: Handle, children: view(), ...button) {
  <button
    ...
    on.pointerdown={grab(handle, event)}
    on.pointermove={follow(event)}
    on.pointerup={if @grip?.pointer == event.id { let_go() }}
    on.pointercancel={if @grip?.pointer == event.id { cancel_drag() }}
    on.keydown={press_key(handle, event)}
    on.keyup={if @grip is none { studio.finish_gesture() }}
  >
    children()
  </button>
}
