// The keys that work on a pin, a lever or the crown.
import ../rules/handles { Handle }
import ../rules/starts
import ../studio
import ./dragging

table arrow(key: Str) -> (Int, Int)? {
  "ArrowLeft"  => (-1, 0)
  "ArrowRight" => (1, 0)
  "ArrowUp"    => (0, -1)
  "ArrowDown"  => (0, 1)
  else         => none
}

pub fn press(handle: Handle, event: KeyEvent) {
  if arrow(event.key) is some((right, down)) {
    event.prevent_default()
    studio.adjust(it => handles.step(edit it, handle, right, down))
  } else if event.key is "Delete" | "Backspace" and not event.repeat and handle is :pin(index) {
    studio.change(it => starts.remove(edit it.plan, index))
  }
}

// However long an arrow key is held, that's one step for Undo.
pub fn release() {
  if not dragging.is_under_way() { studio.finish_gesture() }
}
