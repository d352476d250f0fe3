// A design as a piece of text that can go in a link.
import codec
import json
import ./design { Design }

pub fn encode(design: Design) -> Text { codec.base64_url(json.encode(design)) }

// Returns none unless it's a whole design that's within every limit.
pub fn decode(code: Str) -> Design? {
  bytes = try codec.from_base64_exact(code, codec.base64_url_safe)
  json.try_decode<Design>(try bytes.utf8())
}

test "a link gives back the design that it was made from" (design: Design) {
  expect decode(encode(design)) == design
}

test "a link that has been edited past the limits is refused" {
  start = `{"at":{"x":0,"y":0}}`
  for (starts, width, is_read) in [(start, 400, true), (start, 1, false), ("", 400, false)] {
    text = `{"plan":{"starts":[` + starts + `],"worker_width":` + "{width}" + `}}`
    expect (decode(codec.base64_url(text)) is not none) == is_read
  }
}

test "a link with no format is a picture, and one with a measure or weight out of range is refused" {
  plan = `{"plan":{"starts":[{"at":{"x":0,"y":0}}]}`
  older = decode(codec.base64_url(plan + "}")) else panic("it was refused")
  expect older.format == :picture and older.cut() is none and older.weight is none
  expect (older.jar_width, older.jar_height, older.lid_diameter) == (90, 60, 60)
  for field in [`"jar_width":39`, `"jar_height":151`, `"lid_diameter":0`, `"weight":5001`] {
    expect decode(codec.base64_url("{plan},{field}}")) is none
  }
}

test "a link with no style for its marks is numbered, and one with an unknown style is refused" {
  plan = `{"plan":{"starts":[{"at":{"x":0,"y":0}}]}`
  expect decode(codec.base64_url(plan + "}"))?.mark_style == :numbered
  expect decode(codec.base64_url(plan + `,"mark_style":"gold"}`))?.mark_style == :gold
  expect decode(codec.base64_url(plan + `,"mark_style":"silver"}`)) is none
}
