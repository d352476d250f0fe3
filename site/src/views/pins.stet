// The pins lie over the canvas as buttons, so they work by keyboard and are never in a saved
// picture.
import icons { Icon }
import ../fitting
import ../hive
import ../input/dragging
import ../input/keys
import ../input/presses
import ../rules/handles { Handle, handles_of }
import ../rules/plan { Spot, Start }
import ../rules/point { units_per_mm }
import ../studio

pub view Pins() {
  // Undo or Delete can take a pin away in the middle of a drag, which then never hears of its end.
  task end_orphaned_drag {
    restart on studio.design.plan.starts.size

    dragging.forget()
  }

  starts = studio.design.plan.starts

  <div
    id={presses.layer_id}
    class="pins"
    class.on-label={fitting.product is :label(_)}
    style.--comb-millimeter="{offset(0.0, units_per_mm)}cqw"
    role="presentation"
  >
    for i, handle in handles_of(studio.design) key i {
      match handle {
        :nest => <Crown at={studio.design.nest.at}/>
        :lever(index) => <Lever index={index} start={starts[index]}/>
        :pin(index) => <Pin index={index} at={starts[index].at}/>
      }
    }
  </div>
}

view Crown(at: Spot) {
  <Placed at={at}>
    <Knob
      handle={:nest}
      class="nest"
      aria-label="Brood nest"
      data-tip="Drag to move the brood nest"
    >
      <Icon name={icons.crown}/>
    </Knob>
  </Placed>
}

view Lever(index: Size, start: Start) {
  <Placed at={start.at}>
    <div class="lever" style.--tilt="{start.tilt}deg">
      <div class="stem"></div>
      <Knob
        handle={:lever(index)}
        aria-label="Lever of start {index + 1}"
        data-tip="Drag to tilt"
      ></Knob>
    </div>
  </Placed>
}

view Pin(index: Size, at: Spot) {
  <Placed at={at}>
    <Knob handle={:pin(index)} class="start-number" aria-label="Start {index + 1}">
      "{index + 1}"
    </Knob>
  </Placed>
}

// How far a coordinate is from the picture's left or top, as a percentage of the picture's width.
// `middle` is how far the middle of the comb is.
fn offset(middle: F64, coordinate: Int) -> F64 {
  100.0 * (middle + F64(coordinate) * hive.framing.scale) / hive.framing.width
}

view Placed(at: Spot, children: view()) {
  <div
    class="placed"
    style.left="{offset(hive.framing.x, at.x)}cqw"
    style.top="{offset(hive.framing.y, at.y)}cqw"
  >
    children()
  </div>
}

view Knob(handle: Handle, children: view(), ...button) {
  <button
    ...
    id={presses.id_of(handle)}
    on.pointerdown={dragging.grab(handle, event)}
    on.pointermove={dragging.follow(event)}
    on.pointerup={if dragging.is_made_with(event.id) { dragging.let_go() }}
    on.pointercancel={if dragging.is_made_with(event.id) { dragging.cancel() }}
    on.keydown={keys.press(handle, event)}
    on.keyup={keys.release()}
  >
    children()
  </button>
}
