// Which way a piece of lettering runs.
import unicode

pub type Direction = left_to_right | right_to_left

// It goes by the first letter, and is left to right if there's none.
pub fn direction_of(text: Str) -> Direction {
  for character in text.chars {
    if unicode.is_letter(character) { return direction_of_letter(Int(character)) }
  }

  :left_to_right
}

// Unicode sets these blocks aside for Hebrew, Arabic and the other scripts that run that way.
table direction_of_letter(code: Int) -> Direction {
  0x590..=0x8ff     => :right_to_left
  0xfb1d..=0xfdff   => :right_to_left
  0xfe70..=0xfeff   => :right_to_left
  0x10800..=0x10fff => :right_to_left
  0x1e800..=0x1efff => :right_to_left
  else              => :left_to_right
}

test "it's right to left if the first letter is, whatever comes before that" {
  // After Arabic and Hebrew come Syriac, Thaana, N'Ko, Adlam and two ligatures.
  letter = each("ع", "ד", "\u{710}", "\u{780}", "\u{7ca}", "\u{1e900}", "\u{fb4f}", "\u{fefb}")
  expect direction_of("{each("", " 100% ", "«🐝» ")}{letter} Honey") == :right_to_left
}

test "Arabic figures and punctuation aren't letters, and other scripts run left to right" {
  text = each("", "2027!", "٣٤٠؟", "٣ Oak عسل", "Мёд דבש", "蜂蜜 עם", "शहद", "\u{fb01}ne")
  expect direction_of(text) == :left_to_right
}
