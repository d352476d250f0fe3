// The weight of the honey, as a jar label gives it.

pub const least_grams = 10
pub const most_grams = 5000
pub type Grams = Int where least_grams <= it <= most_grams

const nanograms_per_ounce = 28_349_523_125

fn tenths_of_ounces(grams: Grams) -> Int {
  // It's within half a tenth of the truth, where a pound of 16 ounces is 453.59237 g.
  claim 2 * (result * 45_359_237 - grams * 160 * 100_000) <= 45_359_237
  claim 2 * (grams * 160 * 100_000 - result * 45_359_237) <= 45_359_237

  (grams * 10_000_000_000 + nanograms_per_ounce / 2) / nanograms_per_ounce
}

pub fn text(grams: Grams) -> Text {
  tenths = tenths_of_ounces(grams)
  ounces = if tenths % 10 == 0 { "{tenths / 10}" } else { "{tenths / 10}.{tenths % 10}" }
  "{grams} g ({ounces} oz)"
}

// A weight may be broken only after a unit.
pub fn ends_with_unit(line: Str) -> Bool { line.ends_with(" g") or line.ends_with(" oz)") }

// How tall its figures have to be, in hundredths of a millimeter.
pub table least_figure_height(grams: Grams) -> Int {
  10..=50    => 200
  51..=200   => 300
  201..=1000 => 400
  else       => 600
}

test "ounces are to the nearest tenth, which is left out if it's 0" {
  expect [10, 50, 250, 340, 454, 1001, 5000].map(grams => text(grams)) == [
    "10 g (0.4 oz)", "50 g (1.8 oz)", "250 g (8.8 oz)", "340 g (12 oz)", "454 g (16 oz)",
    "1001 g (35.3 oz)", "5000 g (176.4 oz)",
  ]
}

test "the figures grow just past 50 g, 200 g and 1000 g" {
  expect [10, 50, 51, 200, 201, 1000, 1001, 5000].map(grams => least_figure_height(grams))
    == [200, 200, 300, 300, 400, 400, 600, 600]
}
