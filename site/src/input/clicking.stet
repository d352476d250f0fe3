// A click on the comb adds a start.
import widgets/toasts
import ../hive
import ../rules/handles { Place }
import ../rules/plan { Spot, most_starts }
import ../rules/point { Point }
import ../rules/starts
import ../studio
import ./presses

// Adds it where the comb was pressed, unless the pointer has slid off the comb.
pub fn add_start(click: PointerEvent) {
  press = presses.latest else return

  // A finger's short drag ends with a click where it began, which its knob may have left by then.
  if not press.is_between_knobs { return }

  at = press.sight.place_at(press.x, press.y)
  released_at = press.sight.place_at(click.client_x, click.client_y)
  if not is_on_comb(at) or not is_on_comb(released_at) { return }
  if studio.design.plan.starts.size == most_starts {
    toasts.show("A comb can have {most_starts} starts. Remove one to add another.")
  }

  studio.change(it => starts.add(edit it.plan, Spot(at.x, at.y)))
}

fn is_on_comb(at: Place) -> Bool { hive.comb.contains(Point.nearest(F64(at.x), F64(at.y))) }
