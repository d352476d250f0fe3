// The one design that the browser keeps, and the warning that it has been replaced.
import json
import random
import test_tabs { BrowserTab, wait }
import ./bees { Bees }
import ./rules/design { Design, Phrase }
import ./rules/examples { Example }
import ./rules/link
import ./testing/hand { Hand, mouse_on }
import ./testing/tabs {
  IdleBees, census_of, copy_link, open_finished, open_showing, point_at_brood, saved_design, tilts,
  warnings,
}

with test_tabs

// It shows a link to Three ways, while Two halves is saved.
fn open_over_own() -> BrowserTab {
  tab = open_finished()
  address = copy_link(tab)
  tab.click("Two halves")
  tab.visit(address)
  tab
}

test "the design is still there after a reload, even in the middle of typing" {
  set_time_limit(120s)
  tab = open_finished()
  tab.click("Two halves")
  tab.type("Name", "Oak")
  tab.reload()
  expect tilts(tab) == ["-10°", "10°"] and tab.value("Name") == "Oak"
  tab.click("Island")
  tab.click("Undo")
  tab.reload()
  expect tilts(tab) == ["-10°", "10°"]
}

test "with two tabs open, each keeps its own comb, and the one that was changed last is saved" {
  set_time_limit(120s)
  (first, second) = (open_finished(), open_finished())
  first.click("Two halves")
  second.click("Hanging")
  expect tilts(first) == ["-10°", "10°"]
  first.click("Jar")
  expect tilts(second) == ["12°", "-8°", "20°"]
  second.reload()
  expect tilts(second) == ["-10°", "10°"] and second.attribute("Jar", "aria-pressed") == "true"
}

test "a tab that was left open doesn't put another tab's work beyond Undo" {
  set_time_limit(120s)
  (forgotten, other) = (open_finished(), open_finished())
  other.click("Two halves")
  other.close()
  forgotten.click("Jar")
  forgotten.click("Undo")
  forgotten.click("Undo")
  expect tilts(forgotten) == ["-10°", "10°"]
}

test "a link shows the same comb, and replaces one's own only when it's edited" {
  set_time_limit(120s)
  tab = open_finished()
  tab.click("Hanging")
  (address, census) = (copy_link(tab), census_of(tab))
  tab.click("Two halves")

  tab.visit(address)
  expect census_of(tab) == census
  tab.click("Wild")
  tab.visit("/")
  expect tilts(tab) == ["-10°", "10°"]

  tab.visit(address)
  tab.click("Remove start 1")
  tab.reload()
  expect tilts(tab) == ["-8°", "20°"]
}

test "Undo goes back from a link to one's own design" {
  set_time_limit(120s)
  tab = open_over_own()
  tab.click("Jar")
  tab.click("Undo")
  tab.click("Undo")
  expect tilts(tab) == ["-10°", "10°"]
}

test "Undo goes back from a link to one's own design, even if that's newer than the link's tab" {
  set_time_limit(120s)
  (own, other) = (open_finished(), open_finished())
  other.visit(copy_link(own))
  own.click("Two halves")
  own.close()
  other.click("Jar")
  other.click("Undo")
  other.click("Undo")
  expect tilts(other) == ["-10°", "10°"]
}

test "a drag that's canceled on a link's comb leaves one's own design saved" {
  set_time_limit(120s)
  tab = open_over_own()
  address = copy_link(tab)
  hand = mouse_on(tab)
  hand.press(hand.over(-31.0, -19.0))
  hand.move_to(hand.over(-10.0, 5.0))
  tab.press("escape")
  hand.let_go()
  expect tab.address() == address
  tab.visit("/")
  expect tilts(tab) == ["-10°", "10°"]
}

test "a letter that's typed on a link's label and deleted again leaves one's own design saved" {
  set_time_limit(120s)
  tab = open_over_own()
  tab.type("Name", "O")
  tab.press("backspace")
  tab.visit("/")
  expect tilts(tab) == ["-10°", "10°"]
}

test "Undo and Redo between a link's comb and one's own leave one's own saved" {
  set_time_limit(120s)
  tab = open_over_own()
  tab.click("Undo")
  tab.click("Redo")
  expect tilts(tab) == ["-14°", "8°", "26°"]
  tab.visit("/")
  expect tilts(tab) == ["-10°", "10°"]
}

test "the page works when what's stored is damaged, or nothing more can be stored" {
  set_time_limit(120s)
  tab = open_finished()
  tab.store(:local, "design", `{"plan":{"starts":[]}}`)
  tab.reload()
  tab.set_storage_full(true)
  tab.click("Remove start 1")
  expect tilts(tab) == ["8°", "26°"]

  // Saves that failed add no steps, and the next one that works has all the changes.
  tab.click("Jar")
  tab.click("Undo")
  tab.click("Undo")
  expect tilts(tab).size == 3 and tab.is_disabled("Undo")
  tab.click("Redo")
  tab.set_storage_full(false)
  tab.click("Heart")
  tab.reload()
  expect tilts(tab) == ["8°", "26°"]
}

// The warning comes each time that an edit replaces a saved design that wasn't showing.

test "an edit says so if it replaces a saved design that wasn't showing, and only then" {
  set_time_limit(120s)
  tab = open_finished()
  address = copy_link(tab)
  tab.visit(address)
  tab.click("Heart")
  tab.click("Two halves")
  expect warnings(tab) == 0

  tab.visit(address)
  expect warnings(tab) == 0
  tab.click("Jar")
  expect warnings(tab) == 1

  tab.reload()
  tab.store(:local, "design", `{"plan":{"starts":[{"at":{"x":0,"y":0}}]}}`)
  expect warnings(tab) == 0
  tab.click("Drop")
  expect warnings(tab) == 1
}

test "in a tab that's out of date, an edit saves and warns, but Undo and Redo do neither" {
  set_time_limit(120s)
  (first, second) = (Hand(:mouse).tab, Hand(:mouse).tab)
  first.click("Two halves")
  second.click("Hanging")
  expect (warnings(first), warnings(second)) == (0, 1)
  for (button, shown) in [("Undo", Example.three_ways), ("Redo", Example.two_halves)] {
    first.click(button)
    expect tilts(first) == shown.design().plan.starts.map(start => "{start.tilt}°")
    expect warnings(first) == 0 and saved_design(first) == Example.hanging.design()
  }

  first.click("Jar")
  expect warnings(first) == 1
  expect saved_design(first) == Design { ..Example.two_halves.design(), outline: :jar }
}

fn outwait_warning(tab: BrowserTab) {
  expect warnings(tab) == 1
  wait(6s)
  expect warnings(tab) == 0
}

fn drag_brood(tab: BrowserTab, stops: [F64]) {
  point_at_brood(tab, 14.0)
  tab.pointer_down()
  for stop in stops { point_at_brood(tab, stop) }
  tab.pointer_up()
}

test "the warning comes again after a letter was typed and deleted" {
  set_time_limit(120s)
  tab = open_over_own()
  tab.type("Small print", "a")
  tab.press("backspace")
  outwait_warning(tab)
  tab.press("b")
  expect warnings(tab) == 1
  tab.click("Undo")
  tab.click("Undo")
  expect tilts(tab) == ["-10°", "10°"]
  tab.visit("/")
  expect tilts(tab) == ["-10°", "10°"]
}

test "the warning comes again after a slider was dragged away and back" {
  set_time_limit(120s)
  tab = open_over_own()
  drag_brood(tab, [50.0, 14.0])
  expect tab.value("Brood") == "14"
  outwait_warning(tab)
  drag_brood(tab, [50.0])
  expect warnings(tab) == 1
}

test "the warning comes again when Redo makes the edit again" {
  set_time_limit(120s)
  tab = open_over_own()
  tab.click("Heart")
  tab.click("Undo")
  outwait_warning(tab)
  tab.click("Redo")
  expect warnings(tab) == 1
}

test "a gesture that passes through the saved design still warns as it replaces it" {
  set_time_limit(120s)
  tab = open_finished()
  address = copy_link(tab)
  tab.type("Name", "O")
  tab.visit(address)
  tab.type("Name", "Oak")
  expect warnings(tab) == 1
}

test "there's no second copy of the warning, but one that was dismissed comes again" {
  set_time_limit(120s)
  tab = open_over_own()
  drag_brood(tab, [50.0, 14.0, 5.0, 14.0, 30.0])
  tab.click("Undo")
  tab.click("Heart")
  expect warnings(tab) == 1
  tab.click("Undo")
  tab.click("Dismiss")
  expect warnings(tab) == 0
  tab.click("Heart")
  expect warnings(tab) == 1
}

test "someone who has saved nothing isn't warned, however often they go back to the link's design" {
  set_time_limit(120s)
  tab = open_showing(Example.hanging.design())
  tab.type("Small print", "a")
  tab.press("backspace")
  tab.press("b")
  tab.click("Undo")
  tab.click("Redo")
  expect tab.value("Small print") == "b" and warnings(tab) == 0
}

test "Three ways is warned of like any other design, if another tab has saved it" {
  set_time_limit(120s)
  tab = open_showing(Example.hanging.design())
  tab.store(:local, "design", json.encode(Example.three_ways.design()))
  tab.click("Heart")
  expect warnings(tab) == 1
}

// Whatever is done, in whatever order, it mustn't cost anyone the design that they had saved, or
// the page's address. The rest of this file tries runs of moves, and knows each design by its name.

type Move = rename | cancel_drag | undo | redo | save_elsewhere | open_link

fn named(title: Phrase) -> Design { Design { ..Example.three_ways.design(), title } }

fn saved_name(tab: BrowserTab) -> Text { saved_design(tab).title }

// Presses a button until the design shows, and then goes back to where it began.
fn expect_way_back(tab: BrowserTab, name: Str, there: Str, back: Str) {
  (shown, saved) = (tab.value("Name"), saved_name(tab))
  var presses = 0
  while tab.value("Name") != name {
    expect presses < 2 and tab.is_enabled(there)
    tab.click(there)
    presses += 1
    expect saved_name(tab) == name
  }

  for _ in 0..presses { tab.click(back) }
  expect (tab.value("Name"), saved_name(tab)) == (shown, saved)
}

fn expect_nothing_lost(tab: BrowserTab, move: Move, new_name: Phrase, is_heard: Bool) {
  before = saved_name(tab)
  match move {
    :rename => {
      tab.type("Name", new_name)
      tab.press("enter")
      expect saved_name(tab) == new_name
      expect_way_back(tab, before, "Undo", "Redo")
    }
    :cancel_drag => {
      hand = mouse_on(tab)
      hand.press(hand.over(-31.0, -19.0))
      hand.move_to(hand.over(-10.0, 5.0))
      tab.press("escape")
      hand.let_go()
      expect saved_name(tab) == before
    }
    :undo | :redo => {
      (button, opposite) = if move == :undo { ("Undo", "Redo") } else { ("Redo", "Undo") }
      if tab.is_enabled(button) { tab.click(button) }
      if saved_name(tab) != before { expect_way_back(tab, before, opposite, button) }
    }
    :save_elsewhere => tab.store(:local, "design", json.encode(named(new_name)), is_heard: is_heard)
    :open_link => {
      tab.visit("/combs?comb={link.encode(named("Friend"))}")
      wait(100ms)
      expect saved_name(tab) == before
    }
  }

  expect saved_name(tab) != "Friend"
  expect tab.address().cut('?').0 == "/combs"
}

test "Undo or Redo leads to any saved design that's replaced, and a link as it came is never saved"
    with Bees = IdleBees {} {
  set_time_limit(240s)

  // A run takes a while in Chromium, so there are just a few.
  var rng = random.new(each(0..4))
  tab = open_finished()
  tab.visit("/combs")
  tab.type("Name", "Own")
  tab.press("enter")

  // Opening a link ends the history, so it's drawn less often.
  moves = Move.all[..] + [Move.undo, Move.undo, Move.redo, Move.rename, Move.save_elsewhere]
  for turn in 0..40 {
    expect_nothing_lost(tab, moves[rng.below(moves.size)], "{turn}", rng.chance(0.7))
  }
}

// Each of these changes the design at most once, and the next may carry on its gesture.
type Touch = letter | slider | button | undo | redo | save_elsewhere | open_link

// To touch a control twice is to go away and come back. The slider has to be held already.
fn make(tab: BrowserTab, touch: Touch, edit rng: random.Rng) {
  match touch {
    :letter => {
      if not tab.is_focused("Name") { tab.press_in("Name", "end") }
      tab.press(if tab.value("Name").ends_with("x") { "backspace" } else { "x" })
    }
    :slider => point_at_brood(tab, if tab.value("Brood") == "14" { 50.0 } else { 14.0 })
    :button => tab.click(if shown_design(tab).outline == :heart { "Hexagon" } else { "Heart" })
    :undo => if tab.is_enabled("Undo") { tab.click("Undo") }
    :redo => if tab.is_enabled("Redo") { tab.click("Redo") }
    :save_elsewhere =>
      tab.store(:local, "design", json.encode(named("{rng.below(99)}")), is_heard: rng.chance(0.7))
    :open_link => tab.visit("/?comb={link.encode(named("Friend"))}")
  }
}

fn shown_design(tab: BrowserTab) -> Design {
  var design = named(tab.value("Name"))
  design.nest.brood = tab.value("Brood").to_int() else panic("the slider has no number")
  if tab.attribute("Heart", "aria-pressed") == "true" { design.outline = :heart }
  design
}

test "there's one warning whenever a saved design that wasn't showing is replaced, and no other"
    with Bees = IdleBees {} {
  set_time_limit(240s)
  var rng = random.new(each(0..4)), replacements = 0
  tab = open_finished()
  make(tab, :save_elsewhere, edit rng)
  make(tab, :open_link, edit rng)
  for _ in 0..25 {
    touch = Touch.all[rng.below(Touch.all.size)]
    if touch == :slider {
      point_at_brood(tab, F64(shown_design(tab).nest.brood))
      tab.pointer_down()
    }

    for _ in 0..rng.between(1, 3) {
      if rng.chance(0.7) { wait(6s) }
      (shown, saved, showing) = (shown_design(tab), saved_design(tab), warnings(tab))
      make(tab, touch, edit rng)
      if touch != :save_elsewhere and saved != shown and saved_design(tab) != saved {
        replacements += 1
        expect warnings(tab) == 1
      } else {
        expect warnings(tab) == if touch == :open_link { 0 } else { showing }
      }
    }

    if touch == :slider { tab.pointer_up() }
  }

  expect replacements >= 3
}
