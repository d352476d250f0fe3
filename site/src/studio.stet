// The design that's being worked on. Every change to it goes through here.
import browser
import router
import storage
import extra/undo { History }
import widgets/toasts
import ./rules/design { Design }
import ./rules/examples { Example }
import ./rules/link

// What this tab shows, and what the browser has saved as far as this tab knows. They differ when a
// link is opened or another tab has saved. Taking back an edit puts both of them back. If nobody
// had saved anything, `saved` is only a stand-in.
data Step { shown: Design, saved: Design, is_stand_in: Bool = false }

fn step_of(design: Design) -> Step { Step { shown: design, saved: design } }

live slot = storage.slot("design", Example.three_ways.design())
var now = Step { shown: linked_design() else @slot.value, saved: @slot.value }
pub live design = @now.shown

var history = History<Step>.new()

// How things were before the gesture that's under way, such as a drag.
var before_gesture: Step? = none

live has_unrecorded_change = @before_gesture is some(before) and before != @now
pub live can_undo = @has_unrecorded_change or @history.can_undo()
pub live can_redo = not @has_unrecorded_change and @history.can_redo()

fn linked_design() -> Design? { link.decode(try router.query("comb")) }

task welcome_link {
  code = router.query("comb") else return
  (first, is_damaged) = (@design, linked_design() is none)
  if is_damaged {
    toasts.show("That link is damaged, so its comb can't be shown.", kind: :warning)
  } else if @slot.found is some(own) {
    @history.record(step_of(own))
  }

  // A link's comb isn't saved, so a reload needs its address for just as long as it's showing.
  loop {
    await until @design != first
    router.replace(Href.on_this_site(window.location.pathname) else "./")
    if is_damaged { return }
    await until @design == first
    router.replace("?comb={code}")
  }
}

// This is the only place that saves. It never replaces a design that this tab doesn't know of, and
// it warns if it replaces one that wasn't showing, or that a gesture only passed through.
fn go_to(step: Step) {
  (known, start) = (@now.saved, @before_gesture else @now)
  @now = step
  if step.saved == known { return }
  is_replaced = @slot.change(it => {
    if it != known { return false }
    it = step.saved
    true
  })

  if is_replaced and known == start.saved and known != start.shown and not start.is_stand_in {
    warn_of_replacing()
  }
}

fn warn_of_replacing() {
  warning = "This replaces the comb that you had saved. Undo leads back to it, until you leave."
  if Window.find(".toast", "").any(((text, _)) => text.contains(warning)) { return }
  toasts.show(warning, kind: :warning)
}

// An edit is about to replace the saved design. If another tab saved it, Undo gets a step to it.
fn catch_up() {
  @slot.read_again()
  if @slot.value != @now.saved {
    finish_gesture()
    @history.record(step_of(@slot.value))
    @now = Step { shown: @design, saved: @slot.value }
  }

  if @slot.found is none { @now.is_stand_in = true }
}

// Makes a change that's a step by itself.
pub fn change(make_change: fn(edit Design)) {
  finish_gesture()
  adjust(make_change)
  finish_gesture()
}

// Makes one of the many changes in a gesture, which are undone together.
pub fn adjust(make_change: fn(edit Design)) {
  var next = copy @design
  make_change(edit next)
  if next == @design { return }
  catch_up()
  before = @before_gesture else @now
  @before_gesture = before

  // A gesture that comes back to where it began is no edit.
  go_to(if next == before.shown { before } else { step_of(next) })
}

pub fn finish_gesture() {
  before = @before_gesture.take() else return
  if before != @now { @history.record(before) }
}

pub fn cancel_gesture() { go_to(@before_gesture.take() else return) }

pub fn undo() {
  finish_gesture()
  var step = copy @now
  @history.undo(edit step)
  go_to(step)
}

pub fn redo() {
  finish_gesture()
  var step = copy @now
  @history.redo(edit step)
  go_to(step)
}
