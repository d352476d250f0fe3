// Which way the lettering runs, going by where its punctuation is in a saved picture.
import random
import test_tabs
import ./rules/design { Design }
import ./rules/examples { Example }
import ./rules/format { Format }
import ./rules/layout { Area }
import ./testing/ink { columns_in, inked_in, rows_in }
import ./testing/png { Image }
import ./testing/tabs { enter, lines_on, open_finished, open_showing, save }

with test_tabs

type End = left | right

// Dots that hang under Arabic letters aren't a line.
fn pieces_of_lines(image: Image) -> List<List<Area>> {
  lines = inked_in(image).lines.filter(line => line.bottom - line.top > 25)
  lines.map(line => columns_in(image, line))
}

// The ends of each line that have a "!".
fn exclaimed_ends(image: Image) -> List<List<End>> {
  pieces_of_lines(image).map(pieces => End.all.filter(end => {
    is_exclamation(image, pieces[if end == :left { 0 } else { pieces.size - 1 }])
  }))
}

// It's a narrow stroke with a dot under it.
fn is_exclamation(image: Image, piece: Area) -> Bool {
  rows_in(image, piece).size == 2 and 2 * (piece.right - piece.left) < piece.bottom - piece.top
}

test "an Arabic name ends at the left, over small print that ends at the right" {
  set_time_limit(240s)
  tab = open_finished()
  tab.click("Clear")
  tab.paste("Name", "عسل السدر الجبلي!")
  tab.paste("Small print", "Raw honey!")
  expect exclaimed_ends(png.decode(save(tab).body)) == [[:left], [:right]]

  tab.click("Jar format")
  enter(tab, "Weight", "340")
  (lines, image) = (lines_on(tab), png.decode(save(tab).body))
  expect lines[lines.size - 2..] == ["Raw honey!", "340 g (12 oz)"]
  expect exclaimed_ends(image)[lines.size - 3..] == [[:left], [:right], []]

  // The weight begins with a figure, and ends with a bracket that reaches below it.
  weight = pieces_of_lines(image)[lines.size - 1]
  expect weight[0].bottom + 10 < weight[weight.size - 1].bottom
}

// Figures aren't letters. Each word has a "!", so a line has one at its end wherever it wraps.
table Word | text: Str {
  latin    | "HEM\u{a0}!"
  hebrew   | "שלם\u{a0}!"
  figures  | "88\u{a0}!"
}

fn ending_of(words: [Word]) -> End {
  if words.first_where(word => word != :figures) == :hebrew { :left } else { :right }
}

test "every line runs the way of its wording's first letter, whatever letters it has itself" {
  set_time_limit(240s)
  format = each(Format.all)
  var rng = random.new(10 * Int(format) + each(0..3))
  wordings = [5, 7, 14, 7].map(count => List.filled_by(count, _ => Word.all[rng.below(3)]))
  texts = wordings.map(words => words.map(word => word.text).join(" "))
  tab = open_showing(Design {
    ..Example.three_ways.design(),
    format,
    backdrop: :clear,
    jar_width: 60,
    jar_height: 80,
    title: texts[0],
    subtitle: texts[1],
    producer: texts[2],
    batch: texts[3],
  })

  // This has an entry for each word, from the top of the label.
  endings = wordings.flat_map(words => words.map(_ => ending_of(words)))
  var expected = List<List<End>>(), words_above = 0
  for line in if format == :picture { texts[..2] } else { lines_on(tab) } {
    expected.push([endings[words_above]])
    words_above += line.words().list().size
  }

  expect words_above == if format == :jar { 33 } else { 12 }
  expect exclaimed_ends(png.decode(save(tab).body)) == expected
}
