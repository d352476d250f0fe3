// Reads the kind of PNG that a canvas makes, so that tests can look at a saved picture. It follows
// the PNG specification and RFC 1951, and panics or fails on anything else.
import codec
import test_tabs { TestColor, TestFile }
import cursor/low_bits { Reader }

// Each row of `bytes` is its filter's number, and then four bytes for each pixel.
pub data Image { width: Int, height: Int, bytes: List<u8> }

pub fn Image.pixel(self, x: Int, y: Int) -> TestColor {
  require 0 <= x < @width and 0 <= y < @height

  at = y * (1 + 4 * @width) + 1 + 4 * x
  TestColor { r: @bytes[at], g: @bytes[at + 1], b: @bytes[at + 2], a: @bytes[at + 3] }
}

pub fn decode(file: [u8]) -> Image {
  expect file[1..4] == "PNG".bytes

  // It has eight bits each of red, green, blue and opacity, and isn't interlaced.
  expect file[24..29] == [8, 6, 0, 0, 0]
  var packed = List<u8>(), at = 8
  while at < file.size {
    size = number_at(file, at)
    if file[at + 4..at + 8] == "IDAT".bytes { packed.extend(file[at + 8..at + 8 + size]) }
    at += size + 12
  }

  (width, height) = (number_at(file, 16), number_at(file, 20))
  var bytes = inflate(packed[2..]) catch _ { panic("the picture is cut short") }
  expect bytes.size == height * (1 + 4 * width)
  unfilter(edit bytes, 1 + 4 * width)
  Image { width, height, bytes }
}

// That's 23,622 dots to the meter, both ways.
pub fn is_600_dots_to_the_inch(file: TestFile) -> Bool {
  file.body[37..50] == concat(["pHYs", [0, 0, 0x5c, 0x46, 0, 0, 0x5c, 0x46, 1]])
}

fn number_at(file: [u8], at: Int) -> Int { file.be32(at) else panic("the picture is cut short") }

// Each byte was stored as its difference from a guess, which is made from those left of it and
// above it.
fn unfilter(edit bytes: List<u8>, stride: Int) {
  for row in 0..bytes.size by stride {
    filter = bytes[row]
    for at in row + 1..row + stride {
      (has_left, has_above) = (at > row + 4, row > 0)
      left = if has_left { Int(bytes[at - 4]) } else { 0 }
      above = if has_above { Int(bytes[at - stride]) } else { 0 }
      guess = match filter {
        0 => 0
        1 => left
        2 => above
        3 => (left + above) / 2
        else =>
          paeth(left, above, if has_left and has_above { Int(bytes[at - stride - 4]) } else { 0 })
      }

      bytes[at] = u8.wrap(guess + bytes[at])
    }
  }
}

fn paeth(left: Int, above: Int, corner: Int) -> Int {
  sum = left + above - corner
  (to_left, to_above, to_corner) = ((sum - left).abs(), (sum - above).abs(), (sum - corner).abs())
  if to_left <= to_above and to_left <= to_corner { return left }
  if to_above <= to_corner { above } else { corner }
}

// A Huffman code. `counts` has the number of codes of each length, and `symbols` is in their order.
data Code { counts: List<Int>, symbols: List<Int> }

fn Code.new(lengths: [Int]) -> Code {
  used = List.filled_by(lengths.size, symbol => Int(symbol)).filter(symbol => lengths[symbol] > 0)
  Code {
    counts: List.filled_by(16, length => Int(lengths.count(each => each == length))),
    symbols: used.sorted_by(symbol => lengths[symbol]),
  }
}

fn Code.read(self, edit bits: Reader) -> Int {
  var word = bits.peek(), rank = 0, shorter = 0
  for length in 1..16 {
    rank = 2 * rank + Int(word & 1)
    if rank < @counts[length] {
      bits.skip(length)
      return @symbols[shorter + rank]
    }

    rank -= @counts[length]
    shorter += @counts[length]
    word >>= 1
  }

  panic("the picture has a code that means nothing")
}

pub fn inflate(packed: [u8]) -> List<u8> {
  var bits = low_bits.reader(packed), bytes = List<u8>()
  loop {
    is_last = bits.unsigned(1) == 1
    match bits.unsigned(2) {
      0 => {
        _ = bits.align()
        size = bits.unsigned(32) & 0xffff
        for _ in 0..size { bytes.push(u8(bits.unsigned(8))) }
      }
      1 => {
        lengths = [(144, 8), (112, 9), (24, 7), (8, 8)].flat_map(
          ((count, length)) => List.filled(count, length)
        )
        inflate_block(edit bits, edit bytes, Code(lengths), Code(List.filled(30, 5)))
      }
      else => {
        (literals, distances) = read_codes(edit bits)
        inflate_block(edit bits, edit bytes, literals, distances)
      }
    }

    if is_last { return bytes }
  }
}

fn read_codes(edit bits: Reader) -> (Code, Code) {
  literals = bits.unsigned(5) + 257
  distances = bits.unsigned(5) + 1
  order = [16, 17, 18, 0, 8, 7, 9, 6, 10, 5, 11, 4, 12, 3, 13, 2, 14, 1, 15]
  var code_lengths = List.filled(order.size, 0)
  for i in 0..bits.unsigned(4) + 4 { code_lengths[order[i]] = bits.unsigned(3) }

  code = Code(code_lengths)
  var lengths = List<Int>()
  while lengths.size < literals + distances {
    symbol = code.read(edit bits)
    (times, length) = match symbol {
      16 => (3 + bits.unsigned(2), lengths[lengths.size - 1])
      17 => (3 + bits.unsigned(3), 0)
      18 => (11 + bits.unsigned(7), 0)
      else => (1, symbol)
    }

    lengths.grow_by(times, length)
  }

  (Code(lengths[..literals]), Code(lengths[literals..]))
}

fn inflate_block(edit bits: Reader, edit bytes: List<u8>, literals: Code, distances: Code) {
  loop {
    symbol = literals.read(edit bits)
    if symbol == 256 { return }
    if symbol < 256 {
      bytes.push(u8(symbol))
      continue
    }

    length = if symbol == 285 { 258 } else { 3 + widen(edit bits, symbol - 257, 4) }
    step = distances.read(edit bits)
    distance = 1 + widen(edit bits, step, 2)
    for _ in 0..length { bytes.push(bytes[bytes.size - distance]) }
  }
}

// Lengths and distances go up in steps, which double after each `group` of them. More bits then
// say where in its step one is.
fn widen(edit bits: Reader, step: Int, group: Int) -> Int {
  if step < 2 * group { return step }
  extra = step / group - 1
  ((group + step % group) << extra) + bits.unsigned(extra)
}

// Python's zlib packed these, without compression and with it. Each row has a different filter.
test "a small picture is read back exactly" {
  sample = each(
    "iVBORw0KGgoAAAANSUhEUgAAAAMAAAAFCAYAAACAcVaiAAAATElEQVR4AQFBAL7/AAA1ap8lWo/ESn+06QFbkMX6JUJffCVCX3wCW1tbW1t4lbJblc8JA7bRa4bAerRuQInRGgRbW1tbJXgNgSWZDQlvIRnwC4+vJQAAAABJRU5ErkJggg==",
    "iVBORw0KGgoAAAANSUhEUgAAAAMAAAAFCAYAAACAcVaiAAAARElEQVR42mNgMM2arxrVf8SrfstLxugJR3+pOsXXgDBTNAhUTN0UPfU8J/O2i9ltB6q25Dl0XpRiAUmoVvA2qs7k5QQAbyEZ8H8mjBUAAAAASUVORK5CYII=",
  )

  image = decode(codec.from_base64(sample) else panic("the sample is damaged"))
  expect (image.width, image.height) == (3, 5)
  for y in 0..5 {
    for x in 0..3 {
      color = image.pixel(x, y)
      expect [color.r, color.g, color.b, color.a]
        == [0, 1, 2, 3].map(part => (37 * x + 91 * y + 53 * part + 29 * x * y * part) % 256)
    }
  }
}
