// What a label says, and the ways to break that into rows. Lengths here are in thousandths of the
// type's size.
import ./design { Design }
import ./direction { Direction, direction_of }
import ./weight { Grams }

pub const em = 1000

pub type Part = name | small_print | weight(Grams) | producer | batch

pub data Passage { part: Part, text: Text }

// All its rows run this way. A weight's first letter is always its "g".
pub fn Passage.direction(self) -> Direction { direction_of(@text) }

// What's printed on a design's label, from top to bottom.
pub fn passages(design: Design) -> List<Passage> {
  var all: List<(Part, Text)> = [(:name, design.title), (:small_print, design.subtitle)]
  if design.format == :jar {
    if design.weight is some(grams) { all.push((:weight(grams), weight.text(grams))) }
    all += [(:producer, design.producer), (:batch, design.batch)]
  }

  all.filter(((_, text)) => not text.is_blank()).map(((part, text)) => Passage { part, text })
}

// How far a row's ink reaches from the left end of its baseline. `left` and `top` may be negative.
pub data Ink { left: Int, top: Int, right: Int, bottom: Int }

pub fn Ink.width(self) -> Int { @right - @left }

pub data Row { text: Text, ink: Ink }

// One way to break a passage. Its width is that of its widest row.
pub data Setting { rows: List<Row>, width: Int }

// The narrowest setting for each number of rows, from one row up. Those have the most even rows.
pub fn settings(passage: Passage, measure: fn(Str) -> Ink) -> List<Setting> {
  words = unbroken_pieces(passage)
  var found = List<Setting>(), room = Int.max_value()
  loop {
    setting = wrapped(words, room, measure)
    if setting.width > room { return found }
    if found.last()?.rows.size == setting.rows.size { _ = found.pop() }
    room = setting.width - 1
    found.push(setting)
  }
}

// Each of a weight's numbers stays with its unit, as if they were one word.
fn unbroken_pieces(passage: Passage) -> List<Text> {
  words = spaced_words(passage.text)
  if passage.part is :weight(_) { words.chunks(2).map(pair => pair.join("")) } else { words }
}

// Each word has the spaces that follow it, so that a row keeps them as they were typed.
fn spaced_words(text: Str) -> List<Text> {
  var words = List<Text>()
  for piece in text.trim().split(' ') {
    if piece.is_blank() and not words.is_empty() {
      words[words.size - 1].add("{piece} ")
    } else {
      words.push("{piece} ")
    }
  }

  words
}

// Fills each row in turn. A word that's wider than the room has a row to itself.
fn wrapped(words: [Text], room: Int, measure: fn(Str) -> Ink) -> Setting {
  var rows = List<Row>(), first = 0
  for last in 0..words.size {
    longer = row_of(words[first..=last], measure)
    if last > first and longer.ink.width() <= room {
      rows[rows.size - 1] = longer
    } else {
      first = last
      rows.push(row_of(words[last..=last], measure))
    }
  }

  Setting { rows, width: rows.map(row => row.ink.width()).max() else panic("there are no words") }
}

fn row_of(words: [Text], measure: fn(Str) -> Ink) -> Row {
  text = words.join("")
  Row { text: text.trim(), ink: measure(text.trim()) }
}
