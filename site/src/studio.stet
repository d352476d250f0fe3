// The design that's being worked on. Every change to it goes through here.
import router
import storage
import extra/undo { History }
import widgets/toasts
import ./rules/design { Design }
import ./rules/examples { Example }
import ./rules/link

live saved = storage.slot("design", Example.three_ways.design())
pub var design = linked_design() else @saved.value

var history = History<Design>.new()

// The design as it was before the gesture that's under way, such as a drag.
var before_gesture: Design? = none

live has_unrecorded_change = @before_gesture is some(before) and before != @design
pub live can_undo = @has_unrecorded_change or @history.can_undo()
pub live can_redo = not @has_unrecorded_change and @history.can_redo()

fn linked_design() -> Design? { link.decode(try router.query("comb")) }

task welcome_link {
  if router.query("comb") is none { return }
  if linked_design() is none {
    toasts.show("That link is damaged, so its comb can't be shown.", kind: :warning)
  } else if @saved.found is some(own) {
    @history.record(own)
  }
}

// Only a change is saved, so that looking at a friend's link doesn't replace one's own design.
task keep_changes {
  loop {
    kept = @design
    await until @design != kept
    @saved.set(@design)
    if router.query("comb") is not none { router.replace("/") }
  }
}

// Makes a change that's a step by itself.
pub fn change(make_change: fn(edit Design)) {
  finish_gesture()
  adjust(make_change)
  finish_gesture()
}

// Makes one of the many changes in a gesture, which are undone together.
pub fn adjust(make_change: fn(edit Design)) {
  if @before_gesture is none { @before_gesture = @design }
  var next = @design
  make_change(edit next)
  @design = next
}

pub fn finish_gesture() {
  before = @before_gesture.take() else return
  if before != @design { @history.record(before) }
}

pub fn cancel_gesture() { @design = @before_gesture.take() else return }

pub fn undo() {
  finish_gesture()
  @history.undo(edit @design)
}

pub fn redo() {
  finish_gesture()
  @history.redo(edit @design)
}
