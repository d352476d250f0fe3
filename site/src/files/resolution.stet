// A label is saved at one resolution, which its PNG records so that it prints at its true size.
import crc

const dots_per_inch = 600

// In dots to a hundredth of a millimeter.
pub const density = F64(dots_per_inch) / 2540.0

// Takes a PNG that a canvas made. It gets a pHYs chunk after its header, in place of any that it
// had.
pub fn recorded_in(png: [u8]) -> List<u8> {
  var file = List<u8>(), at = 8
  file.extend(png[..at])
  while png.be32(at) is some(size) {
    (kind, end) = (png[at + 4..at + 8], at + Int(size) + 12)
    if kind != "pHYs".bytes { file.extend(png[at..end]) }
    if kind == "IHDR".bytes { file.extend(physical_size()) }
    at = end
  }

  file
}

fn physical_size() -> List<u8> {
  dots_per_meter = u32(dots_per_inch * 10_000 / 254)
  var chunk = List<u8>()
  chunk.put_be32(9)
  chunk.extend("pHYs")
  chunk.put_be32(dots_per_meter)
  chunk.put_be32(dots_per_meter)
  chunk.push(1)  // This says that the unit is the meter.
  chunk.put_be32(crc.crc32(0, chunk[4..]))
  chunk
}
