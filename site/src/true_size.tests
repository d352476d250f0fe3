// These open a saved jar or lid label, and measure what's in it.
import test_tabs { BrowserTab }
import ./rules/design { Design }
import ./rules/helpers { fully_worded }
import ./rules/point { Point }
import ./testing/ink { Inked, columns_in, height_of, inked_in, millimeters }
import ./testing/magnifier { Magnifier }
import ./testing/marks { comb_of, expect_marks }
import ./testing/png { Image, is_600_dots_to_the_inch }
import ./testing/tabs { lines_on, open_showing, save, show }

with test_tabs

fn on_clear(design: Design) -> Design { Design { ..design, backdrop: :clear } }

// It has the lines that the page says it has, and all its ink is 5 mm from the file's edges.
fn expect_whole(tab: BrowserTab, image: Image) -> Inked {
  inked = inked_in(image)
  expect inked.lines.size == lines_on(tab).size
  expect millimeters(max(inked.comb.right - inked.comb.left, inked.comb.bottom - inked.comb.top))
    >= 20.0
  for area in inked.lines + [inked.comb] {
    expect millimeters(min(area.left, image.width - area.right)) >= 5.0
    expect millimeters(min(area.top, image.height - area.bottom)) >= 5.0
  }

  inked
}

// The heights of the first letters of the line that begins with some text.
fn heights_of(tab: BrowserTab, image: Image, inked: Inked, text: Str) -> List<F64> {
  line = lines_on(tab).find_where(line => line.starts_with(text)) else panic("there's no such line")
  columns_in(image, inked.lines[line])[..text.size].map(letter => height_of(image, letter))
}

// A capital is at least 0.65 of its type's size, and a point is 1/72 of an inch.
fn capital_of(points: F64) -> F64 { 0.65 * points * 25.4 / 72.0 }

test "a jar label is saved at 600 dots to the inch, dark to its edges and with no cut line" {
  set_time_limit(240s)
  file = save(open_showing(fully_worded()))
  image = png.decode(file.body)
  expect file.name == "hollow-oak-honey.png" and is_600_dots_to_the_inch(file)
  expect (image.width, image.height) == (2220, 1512)

  // The cut is 47 dots in, and nothing changes suddenly on the way across it.
  for along in 0..1500 by 7 {
    for inward in 0..70 {
      for (x, y, right, down) in [
        (inward, along, 1, 0),
        (2219 - inward, along, -1, 0),
        (along + 360, inward, 0, 1),
        (along + 360, 1511 - inward, 0, -1),
      ] {
        color = image.pixel(x, y)
        expect color.a == 255 and color.g < 110 and color.b < 30
        expect (color.r - image.pixel(x + right, y + down).r).abs() < 6
      }
    }
  }
}

test "a jar label has all its lettering, large enough and inside the margin" {
  set_time_limit(240s)
  (jar_width, jar_height) = each((90, 60), (60, 80), (70, 42))
  tab = open_showing(on_clear(Design { ..fully_worded(), jar_width, jar_height }))
  image = png.decode(save(tab).body)
  inked = expect_whole(tab, image)
  expect height_of(image, columns_in(image, inked.lines[0])[0]) >= capital_of(12.0)
  expect heights_of(tab, image, inked, "340").all(height => height >= 4.0)
  for line in inked.lines[1..] { expect height_of(image, line) >= capital_of(8.0) }

  expect heights_of(tab, image, inked, "Lot")[0] >= capital_of(8.0)
}

test "a weight's figures are tall enough, even on a label that's crowded" {
  set_time_limit(240s)
  (weight, least) = each((47, 2.0), (196, 3.0), (852, 4.0), (1001, 6.0), (4713, 6.0))
  tab = open_showing(on_clear(Design { ..fully_worded(), weight, jar_height: 45 }))
  image = png.decode(save(tab).body)
  expect heights_of(tab, image, expect_whole(tab, image), "{weight}").all(height => height >= least)
}

test "the longest wording is whole, with letters that reach far from their lines" {
  set_time_limit(240s)
  tab = open_showing(on_clear(Design {
    ..fully_worded(),
    jar_width: 64,
    jar_height: 90,
    title: "Hollow Oak Farm Raw Unfiltered Spring Wildflower Honey 2027",
    subtitle: "jiffy fjord ".repeat(5),
    producer: "Ångström 🐝 דבש Ǻgy| ".repeat(6),
    batch: "WW|W ".repeat(12),
  }))

  _ = expect_whole(tab, png.decode(save(tab).body))
}

test "the longest wording is whole when it runs right to left" {
  set_time_limit(240s)
  tab = open_showing(on_clear(Design {
    ..fully_worded(),
    jar_width: 64,
    jar_height: 90,
    title: "דבש פרחי בר (Oak) 2027, ללא סינון! ".repeat(2).first_bytes(88),
    subtitle: "דבש fjord! ".repeat(5),
    producer: "משק האלון 12, Ludlow jf. ".repeat(4),
    batch: "לל|W 27A? ".repeat(6),
  }))

  _ = expect_whole(tab, png.decode(save(tab).body))
}

test "a lid's comb and lettering are within 27 mm of its center, and its backdrop within 32" {
  set_time_limit(240s)
  tab = open_showing(Design { ..fully_worded(), format: :lid })
  file = save(tab)
  dark = png.decode(file.body)
  expect (dark.width, dark.height) == (1512, 1512) and is_600_dots_to_the_inch(file)
  tab.click("Clear")
  clear = png.decode(save(tab).body)
  expect expect_whole(tab, clear).lines.size == 2
  for y in 0..1512 {
    for x in 0..1512 {
      reach = (F64(x) - 755.5).hypot(F64(y) - 755.5) * 25.4 / 600.0
      if reach > 27.0 { expect clear.pixel(x, y).a == 0 }
      if not reach.is_near(32.0, 0.1) {
        expect dark.pixel(x, y).a == if reach < 32.0 { 255 } else { 0 }
      }
    }
  }
}

test "a saved label has the whole comb at an even scale, with the moment and marks that show" {
  set_time_limit(240s)
  tab = open_showing(on_clear(fully_worded()))
  tab.type("Progress", "450")
  image = png.decode(save(tab).body)

  // With its rim, the hexagon is 113.5 mm wide and 129.8 high.
  comb = inked_in(image).comb
  scale = F64(comb.right - comb.left) / 11_350.0
  expect (F64(comb.bottom - comb.top) / scale).is_near(12_980.0, 40.0)
  label = Magnifier {
    source: :file(image),
    x: F64(comb.left + comb.right) / 2.0,
    y: F64(comb.top + comb.bottom) / 2.0,
    scale,
  }

  expect_marks(comb_of(fully_worded(), 0), label)

  // The nest has no brood yet.
  expect label.color_at(Point(300, 3300)).r > 230
}

test "a size that's typed just before Save picture is the size that's saved" {
  set_time_limit(120s)
  tab = open_showing(fully_worded())
  tab.type("Height", "150")
  expect save(tab).body.be32(20) == 3638
}
