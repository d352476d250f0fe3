// Lettering that's stacked into a block of centered lines.
import ./direction { Direction }
import ./layout { FigureHeight, Line, least_size }
import ./wording { Part, Setting, em }

// In thousandths of the type's size, a row has at least this much room above and below its
// baseline, and this much more before the next row.
const ascent = 750
const descent = 230
const leading = 170

// `zoom` is the name's size as a percentage of its least. The rest of the lettering grows less.
pub data Style { zoom: Int, figure_height: FigureHeight }

// A length that grows by `share` percent of what the name does.
pub fn Style.grown(self, length: Int, share: Int) -> Int {
  length + length * (@zoom - 100) * share / 10_000
}

pub fn Style.size_of(self, part: Part) -> Int {
  least = least_size(part, @figure_height)
  match part {
    :name => @grown(least, 100)
    :small_print => @grown(least, 50)
    :weight(_) => max(least, @grown(320, 50))
    :producer | :batch => @grown(least, 15)
  }
}

// A passage, with each way that it can be broken.
pub data Paragraph { part: Part, direction: Direction, settings: List<Setting> }

// Its lines are centered on x = 0, and its top is at y = 0. `breaks` is how often they wrap.
pub data Block { lines: List<Line> = [], width: Int = 0, height: Int = 0, breaks: Int = 0 }

fn Block.add(edit self, paragraph: Paragraph, setting: Setting, style: Style) {
  Paragraph { part, direction, .. } = paragraph
  size = style.size_of(part)
  for i, row in setting.rows {
    if i > 0 {
      @height += leading * size / em
      @breaks += 1
    } else if not @lines.is_empty() {
      @height += style.grown(70, if part is :weight(_) | :producer { 250 } else { 60 })
    }

    y = @height + (max(ascent, -row.ink.top) * size).ceil_div(em)
    x = -(row.ink.left + row.ink.right) * size / (2 * em)
    @lines.push(Line { part, direction, text: row.text, ink: row.ink, size, x, y })
    @height = y + (max(descent, row.ink.bottom) * size).ceil_div(em)
  }

  @width = max(@width, width_of(setting, size))
}

fn width_of(setting: Setting, size: Int) -> Int { (setting.width * size).ceil_div(em) }

pub fn Block.lines_at(self, middle: Int, top: Int) -> List<Line> {
  @lines.map(line => Line { ..line, x: line.x + middle, y: line.y + top })
}

// The block with the fewest lines that's no wider than this, unless a word is.
pub fn within(width: Int, paragraphs: [Paragraph], style: Style) -> Block? {
  var block = Block {}
  for paragraph in paragraphs {
    size = style.size_of(paragraph.part)
    setting = try paragraph.settings.first_where(setting => width_of(setting, size) <= width)
    block.add(paragraph, setting, style)
  }

  block
}

// Every block that fits in a square of this side, however its paragraphs are broken.
pub fn all_within(side: Int, paragraphs: [Paragraph], style: Style) -> List<Block> {
  var found: List<Block> = [Block {}]
  for paragraph in paragraphs {
    found = found.flat_map(above => paragraph.settings.filter_map(setting => {
      var block = copy above
      block.add(paragraph, setting, style)
      if block.width <= side and block.height <= side { some(block) } else { none }
    }))
  }

  found
}
