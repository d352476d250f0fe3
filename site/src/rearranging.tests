// A press on the picture takes the number that was being typed, which rearranges the label under
// it.
import test_tabs
import ./hand { Hand, Pointer }
import ./helpers { let_it_paint, lines_on, saved_design, tilts }
import ./rules/plan { Spot }

with test_tabs

fn on_named_jar() -> Hand {
  hand = Hand(:mouse)
  hand.tab.click("Jar format")
  hand.tab.type("Name", "Hollow Oak Honey")
  let_it_paint()
  hand
}

fn nudge_up(hand: Hand, knob: Str) {
  middle = hand.middle_of(knob)
  hand.press(middle)
  let_it_paint()
  hand.move_to(middle.plus(0.0, -1.0))
  hand.let_go()
}

fn is_within_a_millimeter(a: Spot, b: Spot) -> Bool { a.point().distance(b.point()) <= 100.0 }

test "a lever that's nudged just after a weight is typed turns by a degree at most" {
  hand = on_named_jar()
  hand.tab.type("Weight", "340")
  nudge_up(hand, "Lever of start 2")
  expect lines_on(hand.tab).last() == "340 g (12 oz)"
  expect tilts(hand.tab) is ["-14°", "7°" | "8°" | "9°", "26°"]
}

test "a pin that's nudged just after a height is typed stays where it was" {
  hand = on_named_jar()
  hand.tab.type("Height", "80")
  nudge_up(hand, "Start 1")
  design = saved_design(hand.tab)
  expect design.jar_height == 80
  expect is_within_a_millimeter(design.plan.starts[0].at, Spot(-3100, -1900))
}

test "a click just after a height is typed adds the start that it would have added before" {
  hand = on_named_jar()
  at = hand.middle_of("Start 1").plus(40.0, 20.0)
  hand.press(at)
  hand.let_go()
  expected = saved_design(hand.tab).plan.starts[3].at
  hand.tab.click("Undo")

  hand.tab.type("Height", "80")
  hand.press(at)
  let_it_paint()
  hand.let_go()
  design = saved_design(hand.tab)
  expect design.jar_height == 80 and design.plan.starts.size == 4
  expect is_within_a_millimeter(design.plan.starts[3].at, expected)
}
