// Which knob a press takes, where knobs are close together.
import math { tau }
import random
import test_tabs
import ./bees { Bees }
import ./rules/design { Design }
import ./rules/format { Format }
import ./rules/helpers { fully_worded }
import ./rules/plan { Plan, Spot, Start }
import ./testing/hand { Hand, Pixel, Pointer }
import ./testing/tabs { IdleBees, census_of, let_it_paint, place_of, saved_design, show, tilts }

with test_tabs

test "on a phone, Island's crown and its first pin can each be dragged by the middle" {
  set_time_limit(120s)
  hand = Hand(:finger)
  hand.tab.click("Island")
  let_it_paint()
  (crown, pin) = (hand.middle_of("Brood nest"), hand.middle_of("Start 1"))
  hand.drag(crown, crown.plus(40.0, 0.0))
  expect place_of(hand.tab, "Start 1") == (0.0, -4.0) and census_of(hand.tab) == [19, 19, 480, 0]
  expect hand.middle_of("Brood nest").is_near(crown.plus(40.0, 0.0))

  hand.tab.click("Undo")
  hand.drag(pin, pin.plus(40.0, 0.0))
  expect hand.middle_of("Start 1").is_near(pin.plus(40.0, 0.0))
  expect hand.middle_of("Brood nest") == crown
}

test "on a jar label, the crown can be dragged by its right side, next to a lever" {
  set_time_limit(120s)
  hand = Hand(each(Pointer.mouse, Pointer.finger))
  hand.tab.resize(390, 844)
  show(hand.tab, fully_worded())
  crown = hand.middle_of("Brood nest")
  side = crown.plus(0.35 * hand.tab.bounding_box("Brood nest").width, 0.0)
  hand.drag(side, side.plus(-15.0, 0.0))
  expect tilts(hand.tab) == ["-14°", "8°", "26°"] and census_of(hand.tab) == [14, 12, 317, 1]
  expect hand.middle_of("Brood nest").is_near(crown.plus(-15.0, 0.0))
  if hand.pointer == :mouse { expect hand.tab.is_focused("Brood nest") }
}

// A knob is painted out to `face` pixels from its middle, counting its ring, and can be caught from
// `reach`.
data Disc { knob: Text, middle: Pixel, face: F64, reach: F64 }

fn Disc.distance(self, at: Pixel) -> F64 { (at.x - @middle.x).hypot(at.y - @middle.y) }

// They're in the order that they're drawn.
fn discs_of(hand: Hand, starts: Int) -> List<Disc> {
  var widths: List<(Text, F64)> = [("Brood nest", 26.0)]
  for number in 1..=starts {
    widths += [("Lever of start {number}", 11.0), ("Start {number}", 24.0)]
  }

  dot = hand.tab.bounding_box("Brood nest").width / 26.0
  widths.map(((knob, width)) => Disc {
    knob,
    middle: hand.middle_of(knob),
    face: dot * width / 2.0 + 2.0,
    reach: dot * (width / 2.0 + 8.0),
  })
}

fn knobs_moved(before: Design, after: Design) -> List<Text> {
  var moved = List<Text>()
  if after.nest != before.nest { moved.push("Brood nest") }
  for i, start in before.plan.starts {
    if after.plan.starts[i].tilt != start.tilt { moved.push("Lever of start {i + 1}") }
    if after.plan.starts[i].at != start.at { moved.push("Start {i + 1}") }
  }

  moved
}

fn huddled(format: Format, edit rng: random.Rng) -> Design {
  var design = Design { ..fully_worded(), format }
  design.nest.at = Spot(0, 0)
  design.plan.starts = List.filled_by(5, _ => Start {
    at: Spot(rng.between(-1500, 1500), rng.between(-1000, 2500)),
    tilt: rng.between(-25, 25),
  })

  design
}

test "a press takes the top face that it's on, or else a knob that it just missed"
    with Bees = IdleBees {} {
  set_time_limit(240s)
  hand = Hand(each(Pointer.mouse, Pointer.finger))
  var rng = random.new(each(0..2))
  hand.tab.resize(390, 800)
  design = huddled(each(Format.picture, Format.jar), edit rng)
  show(hand.tab, design)
  discs = discs_of(hand, design.plan.starts.size)
  for _ in 0..60 {
    near = discs[rng.below(discs.size)]
    (angle, radius) = (tau * rng.float(), (near.reach - 1.0) * rng.float().sqrt())
    at = near.middle.plus(radius * angle.cos(), radius * angle.sin())

    // The browser rounds edges to whole pixels.
    if discs.any(disc => disc.distance(at).is_near(disc.face, 1.0)) { continue }
    hand.press(at)
    hand.move_to(at.plus(20.0, 0.0))
    moved = knobs_moved(design, saved_design(hand.tab))
    if discs.last_where(disc => disc.distance(at) < disc.face) is some(top) {
      expect moved == [top.knob]
    } else {
      expect moved.size == 1
    }

    hand.let_go()
    hand.tab.click("Undo")
  }
}
