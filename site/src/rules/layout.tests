import ./helpers { typewritten }

// With its rim, this comb is 100 mm wide and 50 high at its natural size.
fn brief_for(cut: Cut, passages: [Passage]) -> Brief {
  outline = [Point(-4925, -2425), Point(4925, -2425), Point(4925, 2425), Point(-4925, 2425)]
  Brief { cut, outline, passages, figure_height: 500 }
}

fn line_at(part: Part, text: Str, size: Int, x: Int, y: Int) -> Line {
  Line { part, direction: :left_to_right, text, ink: typewritten(text), size, x, y }
}

// It's on a jar label of 90 by 60, where the comb covers 30 mm by 15 in the middle.
fn passes(part: Part, text: Str, lines: [Line]) -> Bool {
  brief = brief_for(:rectangle(90, 60), [Passage { part, text }])
  Layout.of(brief, Placement { x: 0, y: 0, scale: 300 }, lines) is not none
}

fn comb_passes(cut: Cut, x: Int, y: Int, scale: Int) -> Bool {
  Layout.of(brief_for(cut, []), Placement { x, y, scale }, []) is not none
}

test "the comb has to be 20 mm long, and its rim 3 mm inside the cut" {
  jar = Cut.rectangle(90, 60)
  expect comb_passes(jar, 0, 0, 204) and not comb_passes(jar, 0, 0, 203)
  expect comb_passes(jar, 0, 0, 840) and not comb_passes(jar, 0, 0, 841)
  expect comb_passes(jar, 0, -600, 840) and not comb_passes(jar, 0, -601, 840)

  // Its corners are 55.9 mm from its middle, and a lid of 60 has room for 27.
  expect comb_passes(:circle(60), 0, 0, 482) and not comb_passes(:circle(60), 0, 0, 484)
}

test "lettering has to be 3 mm inside the cut, and clear of the comb" {
  // This ink is 10 mm wide, and goes from 3.5 mm above its baseline to 1 mm below.
  for (x, y, right, down) in [
    (-4200, 0, -1, 0), (3200, 0, 1, 0), (0, -2350, 0, -1), (0, 2600, 0, 1), (1500, 0, -1, 0),
    (-2500, 0, 1, 0), (0, 1100, 0, -1), (0, -850, 0, 1),
  ] {
    expect passes(:name, "Oaks", [line_at(:name, "Oaks", 500, x, y)])
    expect not passes(:name, "Oaks", [line_at(:name, "Oaks", 500, x + right, y + down)])
  }
}

test "each part has its least size" {
  sizes: List<(Part, Int)> = [
    (:name, 424), (:small_print, 283), (:producer, 283), (:batch, 283), (:weight(50), 400),
    (:weight(1001), 1200),
  ]
  for (part, size) in sizes {
    expect passes(part, "8 g", [line_at(part, "8 g", size, 0, 2000)])
    expect not passes(part, "8 g", [line_at(part, "8 g", size - 1, 0, 2000)])
  }
}

test "a weight can be broken only between its units" {
  for (first, second, is_passed) in [
    ("50 g", "(1.8 oz)", true), ("50", "g (1.8 oz)", false), ("50 g (1.8", "oz)", false),
  ] {
    lines = [line_at(:weight(50), first, 500, 0, 1500), line_at(:weight(50), second, 500, 0, 2000)]
    expect passes(:weight(50), "50 g (1.8 oz)", lines) == is_passed
  }
}

test "every word has to be there, whole and in order, on lines that don't overlap" {
  for (first, second, y, is_passed) in [
    ("Old", "Oak", 1950, true), ("Old", "Oak", 1949, false), ("Oak", "Old", 1950, false),
    ("Old O", "ak", 1950, false), ("Old", "", 1950, false),
  ] {
    lines = [line_at(:name, first, 500, 0, 1500), line_at(:name, second, 500, 0, y)]
    expect passes(:name, "Old Oak", lines) == is_passed
  }

  expect not passes(:name, "Oak", [line_at(:batch, "Oak", 500, 0, 1500)])
}
