// Dragging a pin, a lever or the crown. Each drag is one gesture.
import ../rules/design { Design }
import ../rules/handles { Handle }
import ../studio
import ./presses { Press }
import ./sight { Sight }

data Grip { press: Press, handle: Handle, original: Design }

var grip: Grip? = none

pub fn is_under_way() -> Bool { @grip is not none }
pub fn is_made_with(pointer: Int) -> Bool { @grip?.press.pointer == pointer }

// A browser may give a finger's press to any knob near it, so a face that's right under it comes
// first. A second finger takes over from the first.
pub fn grab(handle: Handle, event: PointerEvent) {
  if event.button != 0 { return }
  press = presses.latest else return
  studio.finish_gesture()
  @grip = Grip { press, handle: press.face else handle, original: studio.design }
}

pub fn follow(event: PointerEvent) {
  Grip { press, handle, original } = @grip else return
  if press.pointer != event.id { return }

  // A lever swings around where its pin was. The others keep pace with the pointer on the screen.
  sight = if handle is :lever(_) { press.sight } else { Sight.now() }
  (from, to) = (sight.place_at(press.x, press.y), sight.place_at(event.client_x, event.client_y))
  studio.adjust(it => handles.drag(edit it, original, handle, from, to))
}

pub fn let_go() {
  @grip = none
  studio.finish_gesture()
}

pub fn cancel() {
  if @grip.take() is not none { studio.cancel_gesture() }
}

// Stops following the pointer, and leaves the gesture as it is.
pub fn forget() { @grip = none }
