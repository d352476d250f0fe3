// These open the saved picture and look at what's in it.
import test_tabs { BrowserTab, TestFile, css }
import ./rules/examples { Example }
import ./rules/helpers { neighbor_counts }
import ./rules/point { Point }
import ./testing/hand { Hand }
import ./testing/magnifier { Magnifier, on_file }
import ./testing/marks { comb_of, expect_marks, mark_on, numeral_in }
import ./testing/png
import ./testing/tabs { let_it_paint, lines_on, open_finished, save }

with test_tabs

// On a screen this sharp, the canvas has as many pixels as a saved picture.
fn open_sharp() -> BrowserTab {
  tab = open_finished()
  tab.resize(1280, 800, pixel_ratio: 5.0)
  tab.reload()
  tab
}

// Saves the picture, and expects it to be just what's on the canvas, which has no pins.
fn save_as_shown(tab: BrowserTab) -> Magnifier {
  let_it_paint()
  image = png.decode(save(tab).body)
  expect tab.attribute(css("canvas"), "width") == "{image.width}"
  box = tab.bounding_box(css("canvas"))

  // These steps scatter the places evenly, from top to bottom. `color_at` refuses the very edge.
  for i in 0..300 {
    (x, y) = (8 + i * 1473 % (image.width - 16), i * image.height / 300)
    left = (F64(x) + 0.5) * box.width / F64(image.width)
    top = (F64(y) + 0.5) * box.height / F64(image.height)
    expect image.pixel(x, y) == tab.color_at(css("canvas"), left, top)
  }

  on_file(image)
}

// How far the dark ink reaches to the left and to the right at some height, in millimeters.
fn reach_of_ink(picture: Magnifier, y: Int) -> (Int, Int)? {
  inked =
    List.filled_by(1500, i => 10 * i - 7500).filter(x => picture.color_at(Point(x, y)).g < 130)
  (-(try inked.first()) / 100, (try inked.last()) / 100)
}

test "a saved label has the comb, the overlay, the lettering and the backdrop that were chosen" {
  set_time_limit(240s)
  tab = open_sharp()

  // An earlier picture mustn't show up in the next.
  _ = save(tab)
  for choice in ["Two halves", "Trace the meeting lines", "Paper"] { tab.click(choice) }
  tab.paste("Name", "MM")
  tab.paste("Small print", "M".repeat(20))
  picture = save_as_shown(tab)
  comb = comb_of(Example.two_halves.design())
  expect_marks(comb, picture)
  for wall in comb.meeting_walls.filter(wall => wall.from.is_within(3000)) {
    expect picture.color_at(Point((wall.from.x + wall.to.x) / 2, (wall.from.y + wall.to.y) / 2)).b
      > 200
  }

  // There's paper in the corner and in the heart's notch, and comb in its lobe.
  expect picture.color_at(Point(-7000, -7000)).b > 170 and picture.color_at(Point(0, -5800)).b > 120
  expect picture.color_at(Point(-3500, -4500)).b < 120

  // An M is about nine tenths as wide as its type is tall, which is 12 mm and 5.2 mm here.
  expect reach_of_ink(picture, 7800) is some((8..=13, 8..=13))
  expect reach_of_ink(picture, 8900) is some((38..=53, 38..=53))
}

test "a picture that's saved before relaxing has that moment's cells, each with its numeral" {
  set_time_limit(240s)
  tab = open_sharp()
  tab.type("Progress", "450")
  picture = save_as_shown(tab)
  comb = comb_of(Example.three_ways.design(), 0)
  expect_marks(comb, picture)
  for i, neighbors in neighbor_counts(comb) {
    if neighbors != 6 { expect numeral_in(comb.whole[i], picture) == neighbors }
  }

  // The backdrop is dark, and the nest has no brood yet.
  expect picture.color_at(Point(-7200, -7200)).r < 50 and picture.color_at(Point(300, 3300)).r > 230
}

test "a picture can be saved with no overlay, on a clear backdrop" {
  set_time_limit(240s)
  tab = open_sharp()
  for choice in ["Mark the odd cells", "Clear"] { tab.click(choice) }
  picture = save_as_shown(tab)
  for cell in comb_of(Example.three_ways.design()).whole {
    expect mark_on(cell, picture) is none
    expect picture.color_at(cell.center).a == 255
  }

  expect picture.color_at(Point(-5800, 0)).a == 0 and picture.color_at(Point(7500, 7500)).a == 0

  // The brood is dark, and the honey is bright.
  expect picture.color_at(Point(0, 1500)).r < 190 and picture.color_at(Point(-3100, -1900)).r > 230
}

// A PNG's header has its width and its height.
fn size_of(file: TestFile) -> (Int, Int)? {
  (Int(try file.body.be32(16)), Int(try file.body.be32(20)))
}

test "the picture is saved as a large PNG, under the label's name" {
  set_time_limit(120s)
  tab = open_finished()
  bare = save(tab)
  expect bare.name == "honeycomb.png" and size_of(bare) == (2400, 2400)
  expect bare.body.size > 1_000_000
  tab.type("Name", "Ann/Bo  7")
  lettered = save(tab)
  expect lettered.name == "ann-bo-7.png" and size_of(lettered) == (2400, 2760)
}

test "a blank name takes no room and names no file, in a picture or on a lid" {
  set_time_limit(120s)
  tab = Hand(:mouse).tab
  bare = save(tab)
  expect bare.name == "honeycomb.png" and size_of(bare) == (2400, 2400)
  tab.type("Name", "   ")
  expect save(tab) == bare
  tab.type("Small print", "Raw honey")
  lettered = save(tab)
  expect lettered.name == "honeycomb.png" and size_of(lettered) == (2400, 2760)

  tab.click("Lid format")
  lid = save(tab)
  expect lines_on(tab) == ["Raw honey"]
  expect lid.name == "honeycomb.png" and size_of(lid) == (1512, 1512)
  expect save(tab, button: "Save sheet").name == "honeycomb.pdf"
}
