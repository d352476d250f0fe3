// A design is all that a person chooses. The same design always gives the same picture.
import json { Json }
import ./format { Cut, Format, Measure }
import ./outline { Outline }
import ./paper { Paper }
import ./plan { Plan }
import ./stores { Nest }
import ./weight { Grams }

// The hue and the lightness are those of the honey with the lamp behind it.
pub table Honey | label: Str | hue: F64 | lightness: F64 {
  acacia        | "Acacia"   | 43.0     | 58.0
  clover        | "Clover"   | 37.0     | 51.0
  heather       | "Heather"  | 33.0     | 44.0
}

pub Honey is Json

pub table Backdrop | label: Str {
  dark             | "Dark"
  paper            | "Paper"
  clear            | "Clear"
}

pub Backdrop is Json

pub table MarkStyle | label: Str {
  numbered          | "Numbered"
  gold              | "Gold"
}

pub MarkStyle is Json

// What can be typed as the name, the small print or the batch.
pub const longest_phrase = 60
pub type Phrase = Text where it.char_count() <= longest_phrase

pub const longest_producer = 120
pub type Producer = Text where it.char_count() <= longest_producer

pub data Design {
  plan: Plan,
  outline: Outline = :hexagon,
  nest: Nest = Nest {},
  honey: Honey = :clover,
  marks_odd_cells: Bool = true,
  mark_style: MarkStyle = :numbered,
  traces_lines: Bool = false,
  backdrop: Backdrop = :dark,
  title: Phrase = "",
  subtitle: Phrase = "",
  format: Format = :picture,
  jar_width: Measure = 90,
  jar_height: Measure = 60,
  lid_diameter: Measure = 60,
  weight: Grams? = none,
  producer: Producer = "",
  batch: Phrase = "",
  paper: Paper = :a4,
}

pub Design is Json

// A picture isn't cut to any size.
pub fn Design.cut(self) -> Cut? {
  match @format {
    :picture => none
    :jar => Cut.rectangle(@jar_width, @jar_height)
    :lid => Cut.circle(@lid_diameter)
  }
}

// A name for a saved file, without the punctuation that a file system might refuse.
pub fn file_name(title: Str, extension: Str) -> Text {
  var plain = ""
  for letter in title.lower_ascii().chars {
    plain.push_char(if letter is 'a'..='z' | '0'..='9' or Int(letter) > 127 { letter } else { ' ' })
  }

  if plain.is_blank() {
    "honeycomb.{extension}"
  } else {
    "{plain.words().list().join("-").first_bytes(100)}.{extension}"
  }
}

expect file_name(" ../? ", "png") == "honeycomb.png"
expect file_name("Miel d'été, 2027", "png") == "miel-d-été-2027.png"
