// Adding a start with a click or a tap on the comb.
import test_tabs { css }
import ./rules/design { Design }
import ./rules/helpers { fully_worded }
import ./rules/plan { Spot }
import ./testing/hand { Hand, Pixel, Pointer }
import ./testing/tabs {
  census_of, expect_three_ways, let_it_paint, place_of, saved_design, show, tilts,
}
import ./testing/typing { is_within_a_millimeter, on_named_jar, rearranging_numbers }

with test_tabs

test "a click on the comb starts a patch there, and one beside the comb doesn't" {
  hand = Hand(:mouse)
  before = census_of(hand.tab)
  hand.click(hand.over(-60.0, -60.0))
  expect tilts(hand.tab).size == 3
  hand.click(hand.over(-40.0, 22.0))
  expect place_of(hand.tab, "Start 4") == (-40.0, 22.0)
  expect census_of(hand.tab) != before

  // The second half of a double click lands on the new pin.
  hand.click(hand.over(-40.0, 22.0))
  expect tilts(hand.tab).size == 4
}

test "a press that slides within the comb adds one start where it began, and keys then add none" {
  hand = Hand(:mouse)
  hand.drag(hand.over(-40.0, 22.0), hand.over(-20.0, 30.0))
  expect place_of(hand.tab, "Start 4") == (-40.0, 22.0)

  // Enter or Space on a button sends a click too.
  for knob in ["Start 4", "Brood nest"] {
    for key in ["enter", "space"] { hand.tab.press_in(knob, key) }
  }

  expect tilts(hand.tab) == ["-14°", "8°", "26°", "-3°"]
  hand.tab.click("Undo")
  expect_three_ways(hand.tab)
}

test "a press that slides off the comb adds no start, and nor does a click with the pins hidden" {
  hand = Hand(:mouse)
  hand.drag(hand.over(-40.0, 22.0), hand.over(-60.0, -60.0))
  expect tilts(hand.tab).size == 3 and hand.tab.is_visible("Start 1")
  if each("key", "mouse") == "key" {
    hand.tab.press_in("Pins", "space")
  } else {
    hand.tab.click("Pins")
  }

  hand.click(hand.over(-40.0, 22.0))
  expect tilts(hand.tab).size == 3 and not hand.tab.is_visible("Start 1")
}

test "a ninth start is refused, with the reason" {
  hand = Hand(:mouse)
  for _ in 0..5 { hand.tab.click("Add a start") }
  hand.click(hand.over(15.0, -15.0))
  expect tilts(hand.tab).size == 8
  expect hand.tab.is_visible("A comb can have 8 starts. Remove one to add another.")
}

test "a click on a label's comb adds a start there, and one on its lettering adds none" {
  hand = Hand(:mouse)
  show(hand.tab, fully_worded())
  (label, middle) = (hand.tab.bounding_box(css(".easel")), hand.middle_of(css(".easel")))
  for (across, down) in [(0.72, 0.25), (0.72, 0.6), (0.5, 0.82)] {
    hand.click(middle.plus((across - 0.5) * label.width, (down - 0.5) * label.height))
  }

  expect_three_ways(hand.tab)
  on_comb = hand.middle_of("Start 1").plus(-20.0, 70.0)
  hand.click(on_comb)
  expect hand.middle_of("Start 4").is_near(on_comb)
}

test "a click just after a height is typed adds the start that it would have added before" {
  hand = on_named_jar()
  at = hand.middle_of("Start 1").plus(40.0, 20.0)
  hand.click(at)
  expected = saved_design(hand.tab).plan.starts[3].at
  hand.tab.click("Undo")

  hand.tab.type("Height", "80")
  hand.press(at)
  let_it_paint()
  hand.let_go()
  design = saved_design(hand.tab)
  expect design.jar_height == 80 and design.plan.starts.size == 4
  expect is_within_a_millimeter(design.plan.starts[3].at, expected)
}

// The pixel that shows a place in the comb, going by Three ways' first two pins.
fn pixel_showing(hand: Hand, spot: Spot) -> Pixel {
  (first, second) = (hand.middle_of("Start 1"), hand.middle_of("Start 2"))
  scale = (second.x - first.x) / 6100.0
  first.plus(F64(spot.x + 3100) * scale, F64(spot.y + 1900) * scale)
}

test "whatever number is being typed, a click adds a start where the comb was pressed, or none" {
  set_time_limit(240s)
  (format, field, number) = each(rearranging_numbers)
  hand = Hand(each(Pointer.mouse, Pointer.finger))
  hand.tab.resize(1440, 900)
  for (spot, is_on_comb) in [(Spot(-5000, 2500), true), (Spot(5000, 6000), false)] {
    show(hand.tab, Design { ..fully_worded(), format })
    hand.tab.type(field, number)
    hand.press(pixel_showing(hand, spot))
    let_it_paint()
    hand.let_go()
    let_it_paint()
    design = saved_design(hand.tab)
    expect Design { ..design, plan: fully_worded().plan } != Design { ..fully_worded(), format }
    expect design.plan.starts.size == if is_on_comb { 4 } else { 3 }
    if is_on_comb {
      expect is_within_a_millimeter(design.plan.starts[3].at, spot)
    }
  }
}
