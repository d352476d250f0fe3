// The design that's being worked on. Every change to it goes through here.
import browser
import router
import storage
import extra/undo { History }
import widgets/toasts
import ./rules/design { Design }
import ./rules/examples { Example }
import ./rules/link

// The browser keeps one design. This stands in for it until somebody saves one.
const stand_in = Example.three_ways.design()
live slot = storage.slot("design", stand_in)

// What this tab shows, and the design that somebody has saved, as far as this tab knows. They
// differ when a link is opened or another tab has saved. Taking back an edit puts both of them
// back.
data Step { shown: Design, saved: Design? }

fn step_of(design: Design) -> Step { Step { shown: design, saved: design } }

// What the slot holds at this step.
fn Step.stored(self) -> Design { @saved else stand_in }

// The saved design, unless it's the one that's showing.
fn Step.unseen(self) -> Design? {
  if @saved == @shown { none } else { @saved }
}

// Another tab may save before this one's first edit, so it's left to that edit to find out whether
// anybody has.
var now = Step { shown: linked_design() else @slot.value, saved: @slot.value }
pub live design = @now.shown

var history = History<Step>.new()

// How things were before the gesture that's under way, such as a drag.
var before_gesture: Step? = none

live has_unrecorded_change = @before_gesture is some(before) and before != @now
pub live can_undo = @has_unrecorded_change or @history.can_undo()
pub live can_redo = not @has_unrecorded_change and @history.can_redo()

fn linked_design() -> Design? { link.decode(try router.query("comb")) }

task welcome_link {
  code = router.query("comb") else return
  (first, is_damaged) = (@design, linked_design() is none)
  if is_damaged {
    toasts.show("That link is damaged, so its comb can't be shown.", kind: :warning)
  } else if @slot.found is some(own) {
    @history.record(step_of(own))
  }

  // A link's comb isn't saved, so a reload needs its address for just as long as it's showing.
  loop {
    await until @design != first
    router.replace(Href.on_this_site(window.location.pathname) else "./")
    if is_damaged { return }
    await until @design == first
    router.replace("?comb={code}")
  }
}

// Warns if it replaces a saved design that wasn't showing. That goes by how things were as the
// gesture began, so it's no excuse that the gesture has passed through that design since.
fn go_to(step: Step) {
  unseen = (@before_gesture else @now).unseen()
  known = @now.stored()
  @now = step
  if save(step.stored(), in_place_of: known) and known == unseen { warn_of_replacing() }
}

// This is the only place that saves. It never replaces a design that this tab doesn't know of, and
// returns whether it replaced one.
fn save(wanted: Design, in_place_of: Design) -> Bool {
  if wanted == in_place_of { return false }
  @slot.change(it => {
    if it != in_place_of { return false }
    it = wanted
    true
  })
}

fn warn_of_replacing() {
  warning = "This replaces the comb that you had saved. Undo leads back to it, until you leave."
  if not is_toast_showing(warning) { toasts.show(warning, kind: :warning) }
}

// A toast can be dismissed at any time, and `toasts.show` doesn't say when it has gone. So only the
// page knows.
fn is_toast_showing(wording: Str) -> Bool {
  Window.find(".toast", "").any(((text, _)) => text.contains(wording))
}

// An edit is about to replace the saved design, so this finds out what that is by now. If another
// tab saved it, Undo gets a step to it.
fn catch_up() {
  @slot.read_again()
  if @slot.value != @now.stored() {
    finish_gesture()
    @history.record(step_of(@slot.value))
  } else if @now.saved is none {
    // Taking back a first edit stores the stand-in, which doesn't make it anybody's design.
    return
  }

  @now.saved = @slot.found
}

// Makes a change that's a step by itself.
pub fn change(make_change: fn(edit Design)) {
  finish_gesture()
  adjust(make_change)
  finish_gesture()
}

// Makes one of the many changes in a gesture, which are undone together.
pub fn adjust(make_change: fn(edit Design)) {
  var next = copy @design
  make_change(edit next)
  if next == @design { return }
  catch_up()
  before = @before_gesture else @now
  @before_gesture = before

  // A gesture that comes back to where it began is no edit.
  go_to(if next == before.shown { before } else { step_of(next) })
}

pub fn finish_gesture() {
  before = @before_gesture.take() else return
  if before != @now { @history.record(before) }
}

pub fn cancel_gesture() { go_to(@before_gesture.take() else return) }

pub fn undo() {
  finish_gesture()
  var step = copy @now
  @history.undo(edit step)
  go_to(step)
}

pub fn redo() {
  finish_gesture()
  var step = copy @now
  @history.redo(edit step)
  go_to(step)
}
