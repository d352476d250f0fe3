// A press on the picture takes the number that was being typed, and so rearranges the label. These
// set that up for the tests of dragging and of clicking.
import ../rules/format { Format }
import ../rules/plan { Spot }
import ./hand { Hand }
import ./tabs { let_it_paint }

pub fn on_named_jar() -> Hand {
  hand = Hand(:mouse)
  hand.tab.click("Jar format")
  hand.tab.type("Name", "Hollow Oak Honey")
  let_it_paint()
  hand
}

// Between them, these move the comb every way, make it larger and smaller, and leave no room for
// the lettering.
pub const rearranging_numbers: List<(Format, Str, Str)> = [
  (:jar, "Width", "40"), (:jar, "Width", "150"), (:jar, "Height", "40"), (:jar, "Height", "150"),
  (:jar, "Weight", "5000"), (:jar, "Weight", ""), (:lid, "Diameter", "40"),
  (:lid, "Diameter", "150"),
]

pub fn is_within_a_millimeter(a: Spot, b: Spot) -> Bool { a.point().distance(b.point()) <= 100.0 }
