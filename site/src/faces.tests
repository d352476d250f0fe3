// Which knob a press takes, where knobs are close together.
import test_tabs
import ./hand { Hand, Pixel, Pointer }
import ./helpers { census_of, let_it_paint, place_of, show, tilts }
import ./rules/helpers as samples { fully_worded }

with test_tabs

fn drag(hand: Hand, from: Pixel, right: F64) {
  hand.press(from)
  hand.move_to(from.plus(right, 0.0))
  hand.let_go()
}

test "on a phone, Island's crown and its first pin can each be dragged by the middle" {
  set_time_limit(120s)
  hand = Hand(:finger)
  hand.tab.click("Island")
  let_it_paint()
  (crown, pin) = (hand.middle_of("Brood nest"), hand.middle_of("Start 1"))
  drag(hand, crown, 40.0)
  expect place_of(hand.tab, "Start 1") == (0.0, -4.0) and census_of(hand.tab) == [19, 19, 480, 0]
  expect hand.middle_of("Brood nest").is_near(crown.plus(40.0, 0.0))

  hand.tab.click("Undo")
  drag(hand, pin, 40.0)
  expect hand.middle_of("Start 1").is_near(pin.plus(40.0, 0.0))
  expect hand.middle_of("Brood nest") == crown
}

test "on a jar label, the crown can be dragged by its right side, next to a lever" {
  set_time_limit(120s)
  hand = Hand(each(Pointer.mouse, Pointer.finger))
  hand.tab.resize(390, 844)
  show(hand.tab, fully_worded())
  crown = hand.middle_of("Brood nest")
  drag(hand, crown.plus(0.35 * hand.tab.bounding_box("Brood nest").width, 0.0), -15.0)
  expect tilts(hand.tab) == ["-14°", "8°", "26°"] and census_of(hand.tab) == [14, 12, 317, 1]
  expect hand.middle_of("Brood nest").is_near(crown.plus(-15.0, 0.0))
}
