// Dragging a pin, a lever or the crown, with a mouse and with a finger.
import math { tau }
import random
import test_tabs { css }
import ./bees { Bees }
import ./rules/design { Design }
import ./rules/format { Format }
import ./rules/helpers { fully_worded }
import ./rules/plan { Plan, Spot, Start }
import ./rules/point { Point }
import ./testing/hand { Hand, Pixel, Pointer, mouse_on }
import ./testing/magnifier { on_canvas }
import ./testing/tabs {
  IdleBees, census_of, expect_three_ways, let_it_paint, lines_on, open_finished, place_of,
  saved_design, show, tilts,
}
import ./testing/typing { is_within_a_millimeter, on_named_jar, rearranging_numbers }

with test_tabs

// Any knob follows the pointer.

test "a pin follows a drag, stops at the frame, and goes back in one step" {
  hand = Hand(:mouse)
  before = census_of(hand.tab)
  hand.press(hand.over(-30.0, -19.0))
  hand.move_to(hand.over(-10.0, 5.0))
  expect place_of(hand.tab, "Start 1") == (-11.0, 5.0) and census_of(hand.tab) != before
  hand.move_to(hand.over(-100.0, 5.0))
  hand.let_go()
  hand.move_to(hand.over(-64.0, 6.0))
  expect place_of(hand.tab, "Start 1") == (-65.0, 5.0) and tilts(hand.tab).size == 3
  hand.tab.click("Undo")
  expect place_of(hand.tab, "Start 1") == (-31.0, -19.0) and census_of(hand.tab) == before
}

test "the brood follows the nest's pin" {
  hand = Hand(:mouse)
  hand.drag(hand.over(0.0, 15.0), hand.over(-31.0, -15.0))
  let_it_paint()
  expect on_canvas(hand.tab).color_at(Point(-3100, -1900)).g < 130

  // Where the nest was, the cells look just as they would in a comb of nothing but honey.
  left_behind = on_canvas(hand.tab).color_at(Point(300, 3300))
  hand.tab.type("Brood", "0")
  hand.tab.type("Pollen", "0")
  let_it_paint()
  expect on_canvas(hand.tab).color_at(Point(300, 3300)) == left_behind
}

test "no handle moves for being taken, by whichever side, or for a drag that comes back" {
  set_time_limit(120s)
  hand = Hand(each(Pointer.mouse, Pointer.finger))

  // Here no two knobs overlap, even on a phone.
  hand.tab.click("Two halves")
  for knob in ["Start 1", "Brood nest", "Lever of start 2"] {
    middle = hand.middle_of(knob)
    for (right, down) in [(12.0, 0.0), (-12.0, 0.0), (0.0, 12.0), (0.0, -12.0)] {
      hand.press(middle.plus(right, down))
      let_it_paint()
      expect hand.middle_of(knob) == middle
      hand.move_to(middle.plus(right - 20.0, down))
      expect hand.middle_of(knob).x < middle.x - 10.0
      hand.move_to(middle.plus(right, down))
      hand.let_go()
      expect hand.middle_of(knob) == middle
    }
  }

  hand.tab.click("Undo")
  expect_three_ways(hand.tab)
}

// The browser takes a short drag for a tap, and sends a click to where the finger came down.
test "a drag of any knob, however short, is one edit and adds no start, though a tap adds one" {
  set_time_limit(120s)
  hand = Hand(each(Pointer.mouse, Pointer.finger))
  for (knob, edge) in [("Start 1", 19.0), ("Brood nest", -20.0), ("Lever of start 2", -12.0)] {
    middle = hand.middle_of(knob)
    for distance in [4.0, 12.0, 30.0] {
      shift = if edge > 0.0 { -distance } else { distance }
      hand.drag(middle.plus(edge, 0.0), middle.plus(edge + shift, 0.0))
      expect tilts(hand.tab).size == 3 and hand.middle_of(knob) != middle
      hand.tab.click("Undo")
      expect_three_ways(hand.tab)
    }
  }

  hand.click(hand.middle_of("Start 1").plus(0.0, 60.0))
  expect tilts(hand.tab).size == 4
}

// A lever turns by the pointer's swing.

// Presses to the `right` of the middle of start 2's lever. Returns that place, and the pin's.
fn take_lever(hand: Hand, right: F64) -> (Pixel, Pixel) {
  (from, pin) = (hand.middle_of("Lever of start 2").plus(right, 0.0), hand.middle_of("Start 2"))
  hand.press(from)
  (from, pin)
}

test "a lever that's taken by its middle points at the pointer, as far as 30 degrees" {
  hand = mouse_on(open_finished())
  hand.press(hand.middle_of("Lever of start 3"))
  hand.move_to(hand.over(3.0 - 18.2, 33.0 - 50.0))
  expect tilts(hand.tab) == ["-14°", "8°", "-20°"]
  expect place_of(hand.tab, "Lever of start 3") == (0.0, 24.0)
  hand.move_to(hand.over(50.0, 33.0))
  hand.let_go()
  expect tilts(hand.tab) == ["-14°", "8°", "30°"]
}

test "a lever that's taken by its edge and nudged by a pixel turns by a degree at most" {
  hand = Hand(each(Pointer.mouse, Pointer.finger))
  (from, _) = take_lever(hand, each(12.0, -12.0))
  hand.move_to(from.plus(0.0, -1.0))
  hand.let_go()
  expect tilts(hand.tab) is ["-14°", "7°" | "8°" | "9°", "26°"]
}

test "pulling a lever straight away from its pin is no edit" {
  hand = Hand(each(Pointer.mouse, Pointer.finger))
  (from, pin) = take_lever(hand, 12.0)
  hand.move_to(from.swung(pin, 0.0, outward: 40.0))
  hand.let_go()
  expect_three_ways(hand.tab)
}

test "a lever turns as far as the pointer swings, stops at 30 degrees, and goes back in one step" {
  hand = Hand(each(Pointer.mouse, Pointer.finger))
  (from, pin) = take_lever(hand, 12.0)
  for (swing, tilt) in [(10.0, "18°"), (40.0, "30°"), (-15.0, "-7°")] {
    hand.move_to(from.swung(pin, swing))
    expect tilts(hand.tab) == ["-14°", tilt, "26°"]
  }

  hand.let_go()
  expect tilts(hand.tab) == ["-14°", "-7°", "26°"]
  hand.tab.click("Undo")
  expect_three_ways(hand.tab)
}

test "a finger that nudges a lever by its edge doesn't add a start" {
  hand = Hand(:finger)
  (from, pin) = take_lever(hand, 12.0)
  hand.move_to(from.swung(pin, -12.0))
  hand.let_go()
  expect tilts(hand.tab) == ["-14°", "-4°", "26°"]
}

test "a lever is true to the pointer's swing however far the pointer is from the picture" {
  hand = Hand(:mouse)
  hand.tab.resize(700, 1800)
  let_it_paint()
  (from, pin) = take_lever(hand, -12.0)
  hand.move_to(from.swung(pin, -10.0, outward: 700.0))
  expect tilts(hand.tab) == ["-14°", "-2°", "26°"]
}

// A drag can be canceled, or cut short by a key.

test "Escape puts a dragged pin back, and it stays there" {
  hand = Hand(:mouse)
  hand.press(hand.over(-31.0, -19.0))
  hand.move_to(hand.over(-10.0, 5.0))
  hand.tab.press("escape")
  hand.move_to(hand.over(-15.0, 0.0))
  hand.let_go()
  expect place_of(hand.tab, "Start 1") == (-31.0, -19.0) and hand.tab.is_disabled("Undo")
}

test "Escape puts a swung lever back, and it stays there" {
  hand = Hand(each(Pointer.mouse, Pointer.finger))
  (from, pin) = take_lever(hand, -12.0)
  hand.move_to(from.swung(pin, 10.0))
  expect tilts(hand.tab)[1] == "18°"
  hand.tab.press("escape")
  expect_three_ways(hand.tab)
  hand.move_to(from.swung(pin, 20.0))
  hand.let_go()
  expect_three_ways(hand.tab)
}

test "a touch that's interrupted leaves nothing changed" {
  hand = Hand(:finger)
  pin = hand.over(30.0, -25.0)
  hand.press(pin)
  hand.move_to(pin.plus(0.0, 80.0))
  expect place_of(hand.tab, "Start 2") != (30.0, -25.0)
  hand.tab.cancel_touch()
  expect place_of(hand.tab, "Start 2") == (30.0, -25.0) and hand.tab.is_disabled("Undo")
}

test "deleting a pin in the middle of its drag doesn't drag the next one" {
  hand = Hand(:mouse)
  hand.press(hand.over(30.0, -25.0))
  hand.tab.press("delete")
  hand.move_to(hand.over(20.0, 0.0))
  hand.let_go()
  expect tilts(hand.tab) == ["-14°", "26°"] and place_of(hand.tab, "Start 2") == (3.0, 33.0)
}

test "a pin that was deleted in the middle of its drag isn't still held when Undo brings it back" {
  hand = Hand(:mouse)
  hand.press(hand.over(3.0, 33.0))
  hand.tab.press("delete")
  hand.let_go()
  hand.tab.click("Undo")
  hand.move_to(hand.over(5.0, 33.0))
  expect place_of(hand.tab, "Start 3") == (3.0, 33.0)
}

test "a pin that's held through Undo doesn't move the comb that comes back, or cost the way forward" {
  hand = Hand(:mouse)
  hand.tab.click("Hanging")
  hand.press(hand.over(-44.0, -50.0))
  hand.move_to(hand.over(-10.0, 5.0))
  hand.tab.press("ctrl+z")
  hand.tab.press("ctrl+z")
  hand.move_to(hand.over(-11.0, 5.0))
  hand.let_go()
  expect place_of(hand.tab, "Start 1") == (-31.0, -19.0)
  hand.tab.click("Redo")
  expect tilts(hand.tab) == ["12°", "-8°", "20°"]
}

test "once a key has replaced the design, no handle that was being held changes it" {
  set_time_limit(120s)
  key = each("ctrl+z", "ctrl+shift+z")
  hand = Hand(:mouse)
  for example in ["Hanging", "Three ways", "Hanging"] { hand.tab.click(example) }
  hand.tab.click("Undo")
  for handle in ["Start 1", "Lever of start 1", "Brood nest"] {
    hand.press(hand.middle_of(handle))
    hand.tab.press(key)
    expect tilts(hand.tab) == ["12°", "-8°", "20°"]
    design = hand.tab.stored(:local, "design")
    hand.move_to(hand.over(20.0, 20.0))
    hand.let_go()
    expect hand.tab.stored(:local, "design") == design
    hand.tab.click(if key == "ctrl+z" { "Redo" } else { "Undo" })
  }
}

// Dragging works on a label too, even as the press rearranges it.

test "on a label, a pin or the crown stays under the pointer, and a lever turns by its swing" {
  set_time_limit(120s)
  hand = Hand(each(Pointer.mouse, Pointer.finger))
  show(hand.tab, Design { ..fully_worded(), format: each(:jar, :lid) })
  for knob in ["Start 1", "Start 3", "Brood nest"] {
    middle = hand.middle_of(knob)
    hand.drag(middle, middle.plus(24.0, -18.0))
    expect hand.middle_of(knob).is_near(middle.plus(24.0, -18.0))
    hand.tab.click("Undo")
    expect_three_ways(hand.tab)
  }

  (from, pin) = take_lever(hand, 0.0)
  hand.move_to(from.swung(pin, 10.0))
  hand.let_go()
  expect tilts(hand.tab) == ["-14°", "18°", "26°"]
}

test "a start that's off the edge of a label can still be dragged, and nothing spills" {
  hand = Hand(each(Pointer.mouse, Pointer.finger))
  plan = Plan { starts: [Start { at: Spot(6500, -6500) }, Start { at: Spot(-6500, 6500) }] }
  show(hand.tab, Design { plan, format: :jar, jar_width: 150, jar_height: 100, outline: :frame })
  space = hand.tab.bounding_box(css(".picture-space"))
  for pin in ["Start 1", "Start 2"] {
    box = hand.tab.bounding_box(pin)
    expect space.y <= box.y and box.y + box.height <= space.y + space.height
  }

  expect not hand.tab.overflows_horizontally(css("html"))
  middle = hand.middle_of("Start 2")
  expect middle.y - hand.middle_of(css(".easel")).y
    > hand.tab.bounding_box(css(".easel")).height / 2.0
  hand.drag(middle, middle.plus(30.0, -30.0))
  expect hand.middle_of("Start 2").is_near(middle.plus(30.0, -30.0))
}

fn nudge_up(hand: Hand, knob: Str) {
  middle = hand.middle_of(knob)
  hand.press(middle)
  let_it_paint()
  hand.move_to(middle.plus(0.0, -1.0))
  hand.let_go()
}

test "a lever that's nudged just after a weight is typed turns by a degree at most" {
  hand = on_named_jar()
  hand.tab.type("Weight", "340")
  nudge_up(hand, "Lever of start 2")
  expect lines_on(hand.tab).last() == "340 g (12 oz)"
  expect tilts(hand.tab) is ["-14°", "7°" | "8°" | "9°", "26°"]
}

test "a pin that's nudged just after a height is typed stays where it was" {
  hand = on_named_jar()
  hand.tab.type("Height", "80")
  nudge_up(hand, "Start 1")
  design = saved_design(hand.tab)
  expect design.jar_height == 80
  expect is_within_a_millimeter(design.plan.starts[0].at, Spot(-3100, -1900))
}

test "whatever number is being typed, a knob moves as far as the pointer, and nothing else does" {
  set_time_limit(240s)
  (format, field, number) = each(rearranging_numbers)
  hand = Hand(:mouse)
  original = Design { ..fully_worded(), format }
  for knob in ["Start 1", "Brood nest", "Lever of start 2"] {
    show(hand.tab, original)
    hand.tab.type(field, number)
    (from, pin) = (hand.middle_of(knob).plus(3.0, -2.0), hand.middle_of("Start 2"))
    hand.press(from)
    let_it_paint()
    var expected = saved_design(hand.tab)
    expect expected != original and (expected.plan, expected.nest) == (original.plan, original.nest)

    middle = hand.middle_of(knob)
    if knob == "Lever of start 2" {
      hand.move_to(from.swung(pin, 10.0))
      expected.plan.starts[1].tilt = 18
    } else {
      hand.move_to(from.plus(24.0, -18.0))
      expect hand.middle_of(knob).is_near(middle.plus(24.0, -18.0))
      moved = saved_design(hand.tab)
      if knob == "Start 1" {
        expected.plan.starts[0].at = moved.plan.starts[0].at
      } else {
        expected.nest.at = moved.nest.at
      }
    }

    hand.let_go()
    expect saved_design(hand.tab) == expected
  }
}

// Where knobs are close together, a press takes the one that it's on.

test "on a small phone, a label's pins don't bury its crown" {
  hand = Hand(:finger)
  hand.tab.resize(360, 740)
  show(hand.tab, fully_worded())
  expect not hand.tab.bounding_box("Start 3").overlaps(hand.tab.bounding_box("Brood nest"))
}

test "on a phone, Island's crown and its first pin can each be dragged by the middle" {
  set_time_limit(120s)
  hand = Hand(:finger)
  hand.tab.click("Island")
  let_it_paint()
  (crown, pin) = (hand.middle_of("Brood nest"), hand.middle_of("Start 1"))
  hand.drag(crown, crown.plus(40.0, 0.0))
  expect place_of(hand.tab, "Start 1") == (0.0, -4.0) and census_of(hand.tab) == [19, 19, 480, 0]
  expect hand.middle_of("Brood nest").is_near(crown.plus(40.0, 0.0))

  hand.tab.click("Undo")
  hand.drag(pin, pin.plus(40.0, 0.0))
  expect hand.middle_of("Start 1").is_near(pin.plus(40.0, 0.0))
  expect hand.middle_of("Brood nest") == crown
}

test "on a jar label, the crown can be dragged by its right side, next to a lever" {
  set_time_limit(120s)
  hand = Hand(each(Pointer.mouse, Pointer.finger))
  hand.tab.resize(390, 844)
  show(hand.tab, fully_worded())
  crown = hand.middle_of("Brood nest")
  side = crown.plus(0.35 * hand.tab.bounding_box("Brood nest").width, 0.0)
  hand.drag(side, side.plus(-15.0, 0.0))
  expect tilts(hand.tab) == ["-14°", "8°", "26°"] and census_of(hand.tab) == [14, 12, 317, 1]
  expect hand.middle_of("Brood nest").is_near(crown.plus(-15.0, 0.0))
  if hand.pointer == :mouse { expect hand.tab.is_focused("Brood nest") }
}

// A knob is painted out to `face` pixels from its middle, counting its ring, and can be caught from
// `reach`.
data Disc { knob: Text, middle: Pixel, face: F64, reach: F64 }

fn Disc.distance(self, at: Pixel) -> F64 { (at.x - @middle.x).hypot(at.y - @middle.y) }

// They're in the order that they're drawn.
fn discs_of(hand: Hand, starts: Int) -> List<Disc> {
  var widths: List<(Text, F64)> = [("Brood nest", 26.0)]
  for number in 1..=starts {
    widths += [("Lever of start {number}", 11.0), ("Start {number}", 24.0)]
  }

  dot = hand.tab.bounding_box("Brood nest").width / 26.0
  widths.map(((knob, width)) => Disc {
    knob,
    middle: hand.middle_of(knob),
    face: dot * width / 2.0 + 2.0,
    reach: dot * (width / 2.0 + 8.0),
  })
}

fn knobs_moved(before: Design, after: Design) -> List<Text> {
  var moved = List<Text>()
  if after.nest != before.nest { moved.push("Brood nest") }
  for i, start in before.plan.starts {
    if after.plan.starts[i].tilt != start.tilt { moved.push("Lever of start {i + 1}") }
    if after.plan.starts[i].at != start.at { moved.push("Start {i + 1}") }
  }

  moved
}

fn huddled(format: Format, edit rng: random.Rng) -> Design {
  var design = Design { ..fully_worded(), format }
  design.nest.at = Spot(0, 0)
  design.plan.starts = List.filled_by(5, _ => Start {
    at: Spot(rng.between(-1500, 1500), rng.between(-1000, 2500)),
    tilt: rng.between(-25, 25),
  })

  design
}

test "a press takes the top face that it's on, or else a knob that it just missed"
    with Bees = IdleBees {} {
  set_time_limit(240s)
  hand = Hand(each(Pointer.mouse, Pointer.finger))
  var rng = random.new(each(0..2))
  hand.tab.resize(390, 800)
  design = huddled(each(Format.picture, Format.jar), edit rng)
  show(hand.tab, design)
  discs = discs_of(hand, design.plan.starts.size)
  for _ in 0..60 {
    near = discs[rng.below(discs.size)]
    (angle, radius) = (tau * rng.float(), (near.reach - 1.0) * rng.float().sqrt())
    at = near.middle.plus(radius * angle.cos(), radius * angle.sin())

    // The browser rounds edges to whole pixels.
    if discs.any(disc => disc.distance(at).is_near(disc.face, 1.0)) { continue }
    hand.press(at)
    hand.move_to(at.plus(20.0, 0.0))
    moved = knobs_moved(design, saved_design(hand.tab))
    if discs.last_where(disc => disc.distance(at) < disc.face) is some(top) {
      expect moved == [top.knob]
    } else {
      expect moved.size == 1
    }

    hand.let_go()
    hand.tab.click("Undo")
  }
}
