// Dragging with a mouse and with a finger.
import test_tabs { BrowserTab, css }
import ./rules/design { Design }
import ./rules/helpers { fully_worded }
import ./rules/plan { Plan, Spot, Start }
import ./testing/hand { Hand, Pixel, Pointer }
import ./testing/tabs { census_of, let_it_paint, show, tilts }

with test_tabs

// Presses to the `right` of the middle of start 2's lever. Returns that place, and the pin's.
fn take_lever(hand: Hand, right: F64) -> (Pixel, Pixel) {
  (from, pin) = (hand.middle_of("Lever of start 2").plus(right, 0.0), hand.middle_of("Start 2"))
  hand.press(from)
  (from, pin)
}

fn expect_three_ways(tab: BrowserTab) {
  expect tilts(tab) == ["-14°", "8°", "26°"] and census_of(tab) == [14, 12, 317, 1]
  expect tab.is_disabled("Undo")
}

test "a lever that's taken by its edge and nudged by a pixel turns by a degree at most" {
  hand = Hand(each(Pointer.mouse, Pointer.finger))
  (from, _) = take_lever(hand, each(12.0, -12.0))
  hand.move_to(from.plus(0.0, -1.0))
  hand.let_go()
  expect tilts(hand.tab) is ["-14°", "7°" | "8°" | "9°", "26°"]
}

test "pulling a lever straight away from its pin is no edit" {
  hand = Hand(each(Pointer.mouse, Pointer.finger))
  (from, pin) = take_lever(hand, 12.0)
  hand.move_to(from.swung(pin, 0.0, outward: 40.0))
  hand.let_go()
  expect_three_ways(hand.tab)
}

test "a lever turns as far as the pointer swings, stops at 30 degrees, and goes back in one step" {
  hand = Hand(each(Pointer.mouse, Pointer.finger))
  (from, pin) = take_lever(hand, 12.0)
  for (swing, tilt) in [(10.0, "18°"), (40.0, "30°"), (-15.0, "-7°")] {
    hand.move_to(from.swung(pin, swing))
    expect tilts(hand.tab) == ["-14°", tilt, "26°"]
  }

  hand.let_go()
  expect tilts(hand.tab) == ["-14°", "-7°", "26°"]
  hand.tab.click("Undo")
  expect_three_ways(hand.tab)
}

test "Escape puts a swung lever back, and it stays there" {
  hand = Hand(each(Pointer.mouse, Pointer.finger))
  (from, pin) = take_lever(hand, -12.0)
  hand.move_to(from.swung(pin, 10.0))
  expect tilts(hand.tab)[1] == "18°"
  hand.tab.press("escape")
  expect_three_ways(hand.tab)
  hand.move_to(from.swung(pin, 20.0))
  hand.let_go()
  expect_three_ways(hand.tab)
}

test "no handle moves for being taken, by whichever side, or for a drag that comes back" {
  set_time_limit(120s)
  hand = Hand(each(Pointer.mouse, Pointer.finger))

  // Here no two knobs overlap, even on a phone.
  hand.tab.click("Two halves")
  for knob in ["Start 1", "Brood nest", "Lever of start 2"] {
    middle = hand.middle_of(knob)
    for (right, down) in [(12.0, 0.0), (-12.0, 0.0), (0.0, 12.0), (0.0, -12.0)] {
      hand.press(middle.plus(right, down))
      let_it_paint()
      expect hand.middle_of(knob) == middle
      hand.move_to(middle.plus(right - 20.0, down))
      expect hand.middle_of(knob).x < middle.x - 10.0
      hand.move_to(middle.plus(right, down))
      hand.let_go()
      expect hand.middle_of(knob) == middle
    }
  }

  hand.tab.click("Undo")
  expect_three_ways(hand.tab)
}

test "a finger that nudges a lever by its edge doesn't add a start" {
  hand = Hand(:finger)
  (from, pin) = take_lever(hand, 12.0)
  hand.move_to(from.swung(pin, -12.0))
  hand.let_go()
  expect tilts(hand.tab) == ["-14°", "-4°", "26°"]
}

// The browser takes a short drag for a tap, and sends a click to where the finger came down.
test "a drag of any knob, however short, is one edit and adds no start, though a tap adds one" {
  set_time_limit(120s)
  hand = Hand(each(Pointer.mouse, Pointer.finger))
  for (knob, edge) in [("Start 1", 19.0), ("Brood nest", -20.0), ("Lever of start 2", -12.0)] {
    middle = hand.middle_of(knob)
    for distance in [4.0, 12.0, 30.0] {
      shift = if edge > 0.0 { -distance } else { distance }
      hand.drag(middle.plus(edge, 0.0), middle.plus(edge + shift, 0.0))
      expect tilts(hand.tab).size == 3 and hand.middle_of(knob) != middle
      hand.tab.click("Undo")
      expect_three_ways(hand.tab)
    }
  }

  hand.click(hand.middle_of("Start 1").plus(0.0, 60.0))
  expect tilts(hand.tab).size == 4
}

test "a lever is true to the pointer's swing however far the pointer is from the picture" {
  hand = Hand(:mouse)
  hand.tab.resize(700, 1800)
  let_it_paint()
  (from, pin) = take_lever(hand, -12.0)
  hand.move_to(from.swung(pin, -10.0, outward: 700.0))
  expect tilts(hand.tab) == ["-14°", "-2°", "26°"]
}

test "on a label, a pin or the crown stays under the pointer, and a lever turns by its swing" {
  set_time_limit(120s)
  hand = Hand(each(Pointer.mouse, Pointer.finger))
  show(hand.tab, Design { ..fully_worded(), format: each(:jar, :lid) })
  for knob in ["Start 1", "Start 3", "Brood nest"] {
    middle = hand.middle_of(knob)
    hand.drag(middle, middle.plus(24.0, -18.0))
    expect hand.middle_of(knob).is_near(middle.plus(24.0, -18.0))
    hand.tab.click("Undo")
    expect_three_ways(hand.tab)
  }

  (from, pin) = take_lever(hand, 0.0)
  hand.move_to(from.swung(pin, 10.0))
  hand.let_go()
  expect tilts(hand.tab) == ["-14°", "18°", "26°"]
}

test "a click on a label's comb adds a start there, and one on its lettering adds none" {
  hand = Hand(:mouse)
  show(hand.tab, fully_worded())
  (label, middle) = (hand.tab.bounding_box(css(".easel")), hand.middle_of(css(".easel")))
  for (across, down) in [(0.72, 0.25), (0.72, 0.6), (0.5, 0.82)] {
    hand.click(middle.plus((across - 0.5) * label.width, (down - 0.5) * label.height))
  }

  expect_three_ways(hand.tab)
  on_comb = hand.middle_of("Start 1").plus(-20.0, 70.0)
  hand.click(on_comb)
  expect hand.middle_of("Start 4").is_near(on_comb)
}

test "a start that's off the edge of a label can still be dragged, and nothing spills" {
  hand = Hand(each(Pointer.mouse, Pointer.finger))
  plan = Plan { starts: [Start { at: Spot(6500, -6500) }, Start { at: Spot(-6500, 6500) }] }
  show(hand.tab, Design { plan, format: :jar, jar_width: 150, jar_height: 100, outline: :frame })
  space = hand.tab.bounding_box(css(".picture-space"))
  for pin in ["Start 1", "Start 2"] {
    box = hand.tab.bounding_box(pin)
    expect space.y <= box.y and box.y + box.height <= space.y + space.height
  }

  expect not hand.tab.overflows_horizontally(css("html"))
  middle = hand.middle_of("Start 2")
  expect middle.y - hand.middle_of(css(".easel")).y
    > hand.tab.bounding_box(css(".easel")).height / 2.0
  hand.drag(middle, middle.plus(30.0, -30.0))
  expect hand.middle_of("Start 2").is_near(middle.plus(30.0, -30.0))
}

test "on a small phone, a label's pins don't bury its crown" {
  hand = Hand(:finger)
  hand.tab.resize(360, 740)
  show(hand.tab, fully_worded())
  expect not hand.tab.bounding_box("Start 3").overlaps(hand.tab.bounding_box("Brood nest"))
}
