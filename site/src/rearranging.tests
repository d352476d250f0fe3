// A press on the picture takes the number that was being typed, and so rearranges the label.
import test_tabs
import ./rules/design { Design }
import ./rules/format { Format }
import ./rules/helpers { fully_worded }
import ./rules/plan { Spot }
import ./testing/hand { Hand, Pixel, Pointer }
import ./testing/tabs { let_it_paint, lines_on, saved_design, show, tilts }

with test_tabs

fn on_named_jar() -> Hand {
  hand = Hand(:mouse)
  hand.tab.click("Jar format")
  hand.tab.type("Name", "Hollow Oak Honey")
  let_it_paint()
  hand
}

fn nudge_up(hand: Hand, knob: Str) {
  middle = hand.middle_of(knob)
  hand.press(middle)
  let_it_paint()
  hand.move_to(middle.plus(0.0, -1.0))
  hand.let_go()
}

fn is_within_a_millimeter(a: Spot, b: Spot) -> Bool { a.point().distance(b.point()) <= 100.0 }

test "a lever that's nudged just after a weight is typed turns by a degree at most" {
  hand = on_named_jar()
  hand.tab.type("Weight", "340")
  nudge_up(hand, "Lever of start 2")
  expect lines_on(hand.tab).last() == "340 g (12 oz)"
  expect tilts(hand.tab) is ["-14°", "7°" | "8°" | "9°", "26°"]
}

test "a pin that's nudged just after a height is typed stays where it was" {
  hand = on_named_jar()
  hand.tab.type("Height", "80")
  nudge_up(hand, "Start 1")
  design = saved_design(hand.tab)
  expect design.jar_height == 80
  expect is_within_a_millimeter(design.plan.starts[0].at, Spot(-3100, -1900))
}

test "a click just after a height is typed adds the start that it would have added before" {
  hand = on_named_jar()
  at = hand.middle_of("Start 1").plus(40.0, 20.0)
  hand.click(at)
  expected = saved_design(hand.tab).plan.starts[3].at
  hand.tab.click("Undo")

  hand.tab.type("Height", "80")
  hand.press(at)
  let_it_paint()
  hand.let_go()
  design = saved_design(hand.tab)
  expect design.jar_height == 80 and design.plan.starts.size == 4
  expect is_within_a_millimeter(design.plan.starts[3].at, expected)
}

// Between them, these move the comb every way, make it larger and smaller, and leave no room for
// the lettering.
const numbers: List<(Format, Str, Str)> = [
  (:jar, "Width", "40"), (:jar, "Width", "150"), (:jar, "Height", "40"), (:jar, "Height", "150"),
  (:jar, "Weight", "5000"), (:jar, "Weight", ""), (:lid, "Diameter", "40"),
  (:lid, "Diameter", "150"),
]

test "whatever number is being typed, a knob moves as far as the pointer, and nothing else does" {
  set_time_limit(240s)
  (format, field, number) = each(numbers)
  hand = Hand(:mouse)
  original = Design { ..fully_worded(), format }
  for knob in ["Start 1", "Brood nest", "Lever of start 2"] {
    show(hand.tab, original)
    hand.tab.type(field, number)
    (from, pin) = (hand.middle_of(knob).plus(3.0, -2.0), hand.middle_of("Start 2"))
    hand.press(from)
    let_it_paint()
    var expected = saved_design(hand.tab)
    expect expected != original and (expected.plan, expected.nest) == (original.plan, original.nest)

    middle = hand.middle_of(knob)
    if knob == "Lever of start 2" {
      hand.move_to(from.swung(pin, 10.0))
      expected.plan.starts[1].tilt = 18
    } else {
      hand.move_to(from.plus(24.0, -18.0))
      expect hand.middle_of(knob).is_near(middle.plus(24.0, -18.0))
      moved = saved_design(hand.tab)
      if knob == "Start 1" {
        expected.plan.starts[0].at = moved.plan.starts[0].at
      } else {
        expected.nest.at = moved.nest.at
      }
    }

    hand.let_go()
    expect saved_design(hand.tab) == expected
  }
}

// The pixel that shows a place in the comb, going by Three ways' first two pins.
fn pixel_showing(hand: Hand, spot: Spot) -> Pixel {
  (first, second) = (hand.middle_of("Start 1"), hand.middle_of("Start 2"))
  scale = (second.x - first.x) / 6100.0
  first.plus(F64(spot.x + 3100) * scale, F64(spot.y + 1900) * scale)
}

test "whatever number is being typed, a click adds a start where the comb was pressed, or none" {
  set_time_limit(240s)
  (format, field, number) = each(numbers)
  hand = Hand(each(Pointer.mouse, Pointer.finger))
  hand.tab.resize(1440, 900)
  for (spot, is_on_comb) in [(Spot(-5000, 2500), true), (Spot(5000, 6000), false)] {
    show(hand.tab, Design { ..fully_worded(), format })
    hand.tab.type(field, number)
    hand.press(pixel_showing(hand, spot))
    let_it_paint()
    hand.let_go()
    let_it_paint()
    design = saved_design(hand.tab)
    expect Design { ..design, plan: fully_worded().plan } != Design { ..fully_worded(), format }
    expect design.plan.starts.size == if is_on_comb { 4 } else { 3 }
    if is_on_comb {
      expect is_within_a_millimeter(design.plan.starts[3].at, spot)
    }
  }
}
