// Whatever is done, in whatever order, it mustn't cost anyone the design that they had saved, or
// the page's address. In the first test, each design is known by its name.
import json
import random
import test_tabs { BrowserTab, wait }
import ./bees { Bees }
import ./rules/design { Design, Line }
import ./rules/examples { Example }
import ./rules/link
import ./testing/hand { mouse_on }
import ./testing/tabs { IdleBees, open_finished, point_at_brood, saved_design, warnings }

with test_tabs, Bees = IdleBees {}

type Move = rename | cancel_drag | undo | redo | save_elsewhere | open_link

fn named(title: Line) -> Design { Design { ..Example.three_ways.design(), title } }

fn saved_name(tab: BrowserTab) -> Text { saved_design(tab).title }

// Presses a button until the design shows, and then goes back to where it began.
fn expect_way_back(tab: BrowserTab, name: Str, there: Str, back: Str) {
  (shown, saved) = (tab.value("Name"), saved_name(tab))
  var presses = 0
  while tab.value("Name") != name {
    expect presses < 2 and tab.is_enabled(there)
    tab.click(there)
    presses += 1
    expect saved_name(tab) == name
  }

  for _ in 0..presses { tab.click(back) }
  expect (tab.value("Name"), saved_name(tab)) == (shown, saved)
}

fn expect_nothing_lost(tab: BrowserTab, move: Move, new_name: Line, is_heard: Bool) {
  before = saved_name(tab)
  match move {
    :rename => {
      tab.type("Name", new_name)
      tab.press("enter")
      expect saved_name(tab) == new_name
      expect_way_back(tab, before, "Undo", "Redo")
    }
    :cancel_drag => {
      hand = mouse_on(tab)
      hand.press(hand.over(-31.0, -19.0))
      hand.move_to(hand.over(-10.0, 5.0))
      tab.press("escape")
      hand.let_go()
      expect saved_name(tab) == before
    }
    :undo | :redo => {
      (button, opposite) = if move == :undo { ("Undo", "Redo") } else { ("Redo", "Undo") }
      if tab.is_enabled(button) { tab.click(button) }
      if saved_name(tab) != before { expect_way_back(tab, before, opposite, button) }
    }
    :save_elsewhere => tab.store(:local, "design", json.encode(named(new_name)), is_heard: is_heard)
    :open_link => {
      tab.visit("/combs?comb={link.encode(named("Friend"))}")
      wait(100ms)
      expect saved_name(tab) == before
    }
  }

  expect saved_name(tab) != "Friend"
  expect tab.address().cut('?').0 == "/combs"
}

test "Undo or Redo leads to any saved design that's replaced, and a link as it came is never saved" {
  set_time_limit(240s)

  // A run takes a while in Chromium, so there are just a few.
  var rng = random.new(each(0..4))
  tab = open_finished()
  tab.visit("/combs")
  tab.type("Name", "Own")
  tab.press("enter")

  // Opening a link ends the history, so it's drawn less often.
  moves = Move.all[..] + [Move.undo, Move.undo, Move.redo, Move.rename, Move.save_elsewhere]
  for turn in 0..40 {
    expect_nothing_lost(tab, moves[rng.below(moves.size)], "{turn}", rng.chance(0.7))
  }
}

// Each of these changes the design at most once, and the next may carry on its gesture.
type Touch = letter | slider | button | undo | redo | save_elsewhere | open_link

// To touch a control twice is to go away and come back. The slider has to be held already.
fn make(tab: BrowserTab, touch: Touch, edit rng: random.Rng) {
  match touch {
    :letter => {
      if not tab.is_focused("Name") { tab.press_in("Name", "end") }
      tab.press(if tab.value("Name").ends_with("x") { "backspace" } else { "x" })
    }
    :slider => point_at_brood(tab, if tab.value("Brood") == "14" { 50.0 } else { 14.0 })
    :button => tab.click(if shown_design(tab).outline == :heart { "Hexagon" } else { "Heart" })
    :undo => if tab.is_enabled("Undo") { tab.click("Undo") }
    :redo => if tab.is_enabled("Redo") { tab.click("Redo") }
    :save_elsewhere =>
      tab.store(:local, "design", json.encode(named("{rng.below(99)}")), is_heard: rng.chance(0.7))
    :open_link => tab.visit("/?comb={link.encode(named("Friend"))}")
  }
}

fn shown_design(tab: BrowserTab) -> Design {
  var design = named(tab.value("Name"))
  design.nest.brood = tab.value("Brood").to_int() else panic("the slider has no number")
  if tab.attribute("Heart", "aria-pressed") == "true" { design.outline = :heart }
  design
}

test "there's one warning whenever a saved design that wasn't showing is replaced, and no other" {
  set_time_limit(240s)
  var rng = random.new(each(0..4)), replacements = 0
  tab = open_finished()
  make(tab, :save_elsewhere, edit rng)
  make(tab, :open_link, edit rng)
  for _ in 0..25 {
    touch = Touch.all[rng.below(Touch.all.size)]
    if touch == :slider {
      point_at_brood(tab, F64(shown_design(tab).nest.brood))
      tab.pointer_down()
    }

    for _ in 0..rng.between(1, 3) {
      if rng.chance(0.7) { wait(6s) }
      (shown, saved, showing) = (shown_design(tab), saved_design(tab), warnings(tab))
      make(tab, touch, edit rng)
      if touch != :save_elsewhere and saved != shown and saved_design(tab) != saved {
        replacements += 1
        expect warnings(tab) == 1
      } else {
        expect warnings(tab) == if touch == :open_link { 0 } else { showing }
      }
    }

    if touch == :slider { tab.pointer_up() }
  }

  expect replacements >= 3
}
