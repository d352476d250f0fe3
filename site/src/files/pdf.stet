// Writes a sheet of labels as a one-page PDF. The label's picture is stored once, and drawn in each
// box. A PDF measures in points, from the paper's bottom left.
import ../rules/format { Cut }
import ../rules/layout { Area }
import ../rules/paper { Paper, boxes, guide_thickness, guides, is_turned }

// `colors` has three bytes for each dot and `opacities` has one, and zlib has packed them both.
pub data Packed { width: Int, height: Int, colors: List<u8>, opacities: List<u8> }

pub fn sheet(paper: Paper, cut: Cut, label: Packed) -> List<u8> {
  page_size = "[0 0 {points(paper.width)} {points(paper.height)}]"
  image = "/Subtype /Image /Width {label.width} /Height {label.height} /BitsPerComponent 8"
  file_of([
    concat(["<< /Type /Catalog /Pages 2 0 R /ViewerPreferences << /PrintScaling /None >> >>"]),
    concat(["<< /Type /Pages /Kids [3 0 R] /Count 1 >>"]),
    concat([
      "<< /Type /Page /Parent 2 0 R /MediaBox {page_size} /Contents 4 0 R",
      " /Resources << /XObject << /Label 5 0 R >> >> >>",
    ]),
    stream("", drawing(paper, cut)),
    stream("{image} /ColorSpace /DeviceRGB /Filter /FlateDecode /SMask 6 0 R ", label.colors),
    stream("{image} /ColorSpace /DeviceGray /Filter /FlateDecode ", label.opacities),
  ])
}

fn points(length: Int) -> Text { (F64(length) * 72.0 / 2540.0).to_fixed(3) }

fn step(lengths: [Int], operator: Str) -> Text {
  "{lengths.map(length => points(length)).join(" ")} {operator}\n"
}

fn drawing(paper: Paper, cut: Cut) -> Text {
  var steps = ""
  for box in boxes(paper, cut) {
    (width, height) = (box.right - box.left, box.bottom - box.top)
    matrix = if is_turned(paper, cut) {
      [0, -height, width, 0, box.left, paper.height - box.top]
    } else {
      [width, 0, 0, height, box.left, paper.height - box.bottom]
    }

    steps.add("q\n{step(matrix, "cm")}/Label Do\nQ\n")
  }

  // This gray shows on every backdrop, and on bare paper.
  steps.add("0.55 g\n0.55 G\n{step([guide_thickness], "w")}")
  for guide in guides(paper, cut) {
    steps.add(match guide {
      :tick(Area { left, top, right, bottom }) =>
        step([left, paper.height - bottom, right - left, bottom - top], "re") + "f\n"
      :ring(x, y, radius) => circle(x, paper.height - y, radius) + "s\n"
    })
  }

  steps
}

// Four Bézier curves make a circle, to within 0.03%.
fn circle(x: Int, y: Int, radius: Int) -> Text {
  handle = radius * 5523 / 10_000
  var path = step([x + radius, y], "m")
  for (cos, sin) in [(1, 0), (0, 1), (-1, 0), (0, -1)] {
    quarter = [(radius, handle), (handle, radius), (0, radius)]
    path.add(
      step(quarter.flat_map(((a, b)) => [x + a * cos - b * sin, y + a * sin + b * cos]), "c")
    )
  }

  path
}

fn stream(entries: Str, bytes: [u8]) -> List<u8> {
  concat(["<< {entries}/Length {bytes.size} >>\nstream\n", bytes, "\nendstream"])
}

// The objects are numbered from 1, and the first is the catalog.
fn file_of(objects: [List<u8>]) -> List<u8> {
  // The second line tells other programs that the file isn't plain text.
  var file = concat(["%PDF-1.6\n%âãÏÓ\n"])
  var index = "xref\n0 {objects.size + 1}\n0000000000 65535 f \n"
  for i, object in objects {
    index.add("{file.size.zero_pad(10)} 00000 n \n")
    file.extend("{i + 1} 0 obj\n")
    file.extend(object)
    file.extend("\nendobj\n")
  }

  trailer = "trailer\n<< /Size {objects.size + 1} /Root 1 0 R >>\nstartxref\n{file.size}\n%%EOF\n"
  file.extend(index + trailer)
  file
}
