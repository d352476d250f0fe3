// Reads a sheet's PDF back as a viewer would: from its index to its page, and on to what that
// draws. Places are in millimeters from the paper's top left.

pub data Place { x: F64, y: F64 }

pub fn Place.is_at(self, x: F64, y: F64) -> Bool { @x.is_near(x, 0.01) and @y.is_near(y, 0.01) }

// Where three corners of the label's picture land.
pub data Printed { top_left: Place, top_right: Place, bottom_left: Place }

// `paths` has the corners of each rectangle, or the ends and the middles of each path's curves.
pub data Page { width: F64, height: F64, labels: List<Printed>, paths: List<List<Place>> }

pub data Object { entries: Text, stream: List<u8> }

// The words that follow a key.
fn after(text: Str, key: Str) -> List<Text> {
  (_, some(rest)) = text.cut_text(key) else panic("a key is missing")
  rest.replace("[", " ").replace("]", " ").words().list().map(word => Text(word))
}

pub fn number_after(text: Str, key: Str) -> Int {
  after(text, key)[0].to_int() else panic("that isn't a whole number")
}

fn index_of(file: [u8]) -> Text {
  expect file.starts_with("%PDF-1.") and file.ends_with("%%EOF\n")
  file[number_after(file[file.size - 30..].utf8_lossy(), "startxref")..].utf8_lossy()
}

pub fn object_at(file: [u8], text: Str, key: Str) -> Object {
  (number, rows) = (number_after(text, key), index_of(file).lines().map(row => Text(row)))
  expect rows[0] == "xref" and rows[2 + number].size == 19
  start = rows[2 + number][..10].to_int() else panic("the index is damaged")
  [heading, entries, next, ..] =
    file[start..min(file.size, start + 400)].split('\n').list() else panic("an object is cut short")
  expect heading == "{number} 0 obj".bytes
  if next == "endobj".bytes { return Object { entries: entries.utf8_lossy(), stream: [] } }
  from = start + heading.size + entries.size + next.size + 3
  to = from + number_after(entries.utf8_lossy(), "/Length")
  expect next == "stream".bytes and file[to..].starts_with("\nendstream\nendobj")
  Object { entries: entries.utf8_lossy(), stream: file[from..to] }
}

// The entries of its only page.
pub fn page_entries(file: [u8]) -> Text {
  pages = object_at(file, object_at(file, index_of(file), "/Root").entries, "/Pages").entries
  expect number_after(pages, "/Count") == 1
  object_at(file, pages, "/Kids").entries
}

fn millimeters(points: Str) -> F64 {
  (points.to_float() else panic("it's no number")) * 25.4 / 72.0
}

pub fn page_of(file: [u8]) -> Page {
  entries = page_entries(file)
  [left, bottom, width, height] = after(entries, "/MediaBox")[..4].map(word => millimeters(word))
    else panic("the paper has no size")
  expect left == 0.0 and bottom == 0.0
  var page = Page { width, height, labels: [], paths: [] }
  var stack = List<F64>(), matrix = List<F64>(), path = List<Place>()
  for word in object_at(file, entries, "/Contents").stream.utf8_lossy().words() {
    if word.to_float() is not none {
      stack.push(millimeters(word))
      continue
    }

    match (word, stack[..]) {
      ("cm", [_, _, _, _, _, _]) if matrix.is_empty() => matrix = copy stack
      ("Q", []) => matrix = []
      ("Do", []) => {
        corners = [(0.0, 1.0), (1.0, 1.0), (0.0, 0.0)].map(((u, v)) => Place {
          x: u * matrix[0] + v * matrix[2] + matrix[4],
          y: height - (u * matrix[1] + v * matrix[3] + matrix[5]),
        })

        page.labels.push(Printed {
          top_left: corners[0],
          top_right: corners[1],
          bottom_left: corners[2],
        })
      }
      ("re", [x, y, w, h]) =>
        path = [Place { x, y: height - y - h }, Place { x: x + w, y: height - y }]
      ("m", [x, y]) => path = [Place { x, y: height - y }]
      ("c", [x1, y1, x2, y2, x, y]) => {
        from = path[path.size - 1]
        path.push(Place {
          x: (from.x + 3.0 * (x1 + x2) + x) / 8.0,
          y: (from.y + 7.0 * height - 3.0 * (y1 + y2) - y) / 8.0,
        })

        path.push(Place { x, y: height - y })
      }
      ("f" | "s", []) => page.paths.push(replace(edit path, []))
      ("q" | "/Label", []) | ("g" | "G" | "w", [_]) => {}
      else => panic("the page has a step that makes no sense")
    }

    stack = []
  }

  page
}
