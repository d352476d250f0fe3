import ./helpers { fully_worded, typewritten }

fn texts_of(design: Design) -> List<Text> { passages(design).map(passage => passage.text) }

fn breaks_of(text: Str, part: Part = :name) -> List<Text> {
  settings(Passage { part, text }, typewritten)
    .map(setting => setting.rows.map(row => row.text).join("|"))
}

test "a jar label has all five passages, and a lid has just the name and the small print" {
  expect texts_of(fully_worded()) == [
    "Hollow Oak Honey",
    "Raw wildflower honey",
    "340 g (12 oz)",
    "Hollow Oak Farm, 12 Mill Lane, Ludlow SY8 1AB",
    "Lot 27A, best before June 2029",
  ]
  expect texts_of(Design { ..fully_worded(), format: :lid })
    == ["Hollow Oak Honey", "Raw wildflower honey"]
}

test "what's blank is left out" {
  design = Design { ..fully_worded(), title: "  ", subtitle: "", weight: none, producer: " " }
  expect passages(design).map(passage => passage.part) == [:batch]
}

test "rows are as even as they can be, and keep the spaces within them" {
  expect breaks_of(" Lot  27A of 2029 ")
    == ["Lot  27A of 2029", "Lot  27A|of 2029", "Lot|27A of|2029", "Lot|27A|of|2029"]
  expect breaks_of("Twenty-seven\u{a0}B a b")
    == ["Twenty-seven\u{a0}B a b", "Twenty-seven\u{a0}B|a b"]
}

test "a weight wraps between its two units and nowhere else, unlike a name of the same words" (
  grams: Grams,
) {
  text = weight.text(grams)
  expect breaks_of(text, part: :weight(grams)) == [text, text.replace(" g (", " g|(")]
  expect breaks_of(text).any(rows => rows.ends_with("|oz)"))
}

test "every setting has all the words that were typed, whole and in order" (words: List<Text>) {
  text = words.join(" ").first_bytes(120)
  if text.is_blank() { return }
  expect breaks_of(text)[0] == text.trim()
  for setting in settings(Passage { part: :name, text }, typewritten) {
    expect setting.rows.map(row => row.text).join(" ").words().list() == text.words().list()
  }
}
