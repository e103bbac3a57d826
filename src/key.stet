// The drawing's key. Its font has a fixed width, so we know how much space its text takes without
// knowing which font the viewer has.
import markup
import unicode
import ./paper { Area, mm, printable }
import ./room { Room }
import ./sheet

// These are multiples of the font's size.
const char_width = 0.62
const line_height = 1.35

// These are numbers of characters.
const description_width = 40
const least_note_width = 44
const cell_gap = 2
const column_gap = 6

const largest_size = 2.8
const largest_share = 0.4  // Of the page's width or height.
const gap_to_room = 4.0

// Text that starts `indent` characters into its column of the key.
data Cell { indent: Int, lines: List<Text> }

// A row of the count, or a note. It's never split between two columns.
data Entry { cells: List<Cell> }

fn Entry.height(self) -> Int { @cells.map(cell => cell.lines.size).max() else 0 }
fn Cell.width(self) -> Int { @lines.map(line => width_of(line)).max() else 0 }
fn Entry.width(self) -> Int { @cells.map(cell => cell.indent + cell.width()).max() else 0 }

// Past the alphabets whose letters take two bytes, the font may lack a character, and borrow a
// wider one.
fn width_of(text: Str) -> Int {
  unicode.graphemes(text).map(grapheme => if grapheme.size > 2 { 2 } else { 1 }).sum()
}

// Breaks lines after a space if it can. Every character is kept.
fn wrapped(text: Str, width: Int) -> List<Text> {
  var lines = List<Text>(), line = "", used = 0
  for grapheme in unicode.graphemes(text) {
    while used + width_of(grapheme) > width {
      end = if line.find_last(' ') is some(space) { space + 1 } else { line.size }
      lines.push(line[..end])
      line = copy line[end..]
      used = width_of(line)
    }

    line.add(grapheme)
    used += width_of(grapheme)
  }

  lines + [line]
}

// The heading, and then the count's rows with each row's piece numbers.
fn count_entries(room: Room) -> List<Entry> {
  var rows: List<List<Text>> = [["Pieces", "Count", "Furniture", "Size"]], first = 1
  for alike in room.pieces.chunks_by(placed => placed.piece) {
    numbers: Text = if alike.size == 1 { "{first}" } else { "{first}-{first + alike.size - 1}" }
    piece = alike[0].piece
    rows.push([numbers, alike.size.with_commas(), piece.description, sheet.size_text(piece.shape)])
    first += alike.size
  }

  var entries = List.filled_by(rows.size, _ => Entry { cells: [] }), indent = 0
  for field in 0..rows[0].size {
    var widest = 0
    for at, row in rows {
      cell = Cell { indent, lines: wrapped(row[field], description_width) }
      widest = max(widest, cell.width())
      entries[at].cells.push(cell)
    }

    indent += widest + cell_gap
  }

  entries
}

fn notes_on(room: Room) -> List<Text> {
  var notes = List<Text>()
  if room.pieces.is_empty() { notes.push(sheet.nothing_needed) }
  if room.hidden_line is some(line) { notes.push(line) }
  if room.pieces.any(placed => placed.facing() is not none) {
    notes.push("A rectangle faces its thick edge or arrow.")
  }

  if room.is_overlapping.has(true) { notes.push("Shaded pieces overlap.") }
  notes
}

fn widest_of(entries: [Entry]) -> Int { entries.map(entry => entry.width()).max() else 0 }

// Where entries of these heights go, as a column and a line, if a column has this many lines.
// Its first line is kept for the heading.
fn flowed(heights: [Int], lines: Int) -> List<(Int, Int)> {
  var spots = List<(Int, Int)>(), column = 0, line = 1
  for height in heights {
    if line + height > lines {
      column += 1
      line = 1
    }

    spots.push((column, line))
    line += height
  }

  spots
}

// One way to share the page. The key has `area`, and leaves `rest` for the room.
pub data Layout { area: Area, rest: Area, font_size: F64, spots: List<(Int, Int)> }

// The first `row_count` entries are the count's rows. Each column that has one gets the heading.
pub type Key {
  heading: Entry,
  entries: List<Entry>,
  row_count: Int,
  heights: List<Int>,
  width: Int,
}

pub fn Key.new(room: Room) -> Key {
  counted = count_entries(room)
  note_width = max(widest_of(counted), least_note_width)
  notes = notes_on(room).map(note => {
    Entry { cells: [Cell { indent: 0, lines: wrapped(note, note_width) }] }
  })

  entries = counted[1..] + notes
  Key {
    heading: counted[0],
    row_count: counted.size - 1,
    heights: entries.map(entry => entry.height()),
    width: max(widest_of(counted), widest_of(notes)),
    entries,
  }
}

// Along the top of the page, down its right side, or both, in the largest font that fits.
pub fn Key.layouts(self) -> List<Layout> {
  var font_size = largest_size
  loop {
    fitting = [@along_top(font_size), @down_side(font_size)].filter_map(layout => layout)
    if not fitting.is_empty() { return fitting }
    font_size *= 0.95
  }
}

fn Key.fewest_lines(self) -> Int {
  1 + (@heights.max() else panic("a key always says something"))
}

fn Key.width_at(self, spots: [(Int, Int)], font_size: F64) -> F64 {
  columns = spots[spots.size - 1].0 + 1
  F64(columns * (@width + column_gap) - column_gap) * char_width * font_size
}

fn lines_in(height: F64, font_size: F64) -> Int {
  (height / (line_height * font_size)).floor().to_int() else panic("the font has a size")
}

fn Key.along_top(self, font_size: F64) -> Layout? {
  for lines in @fewest_lines()..=lines_in(largest_share * printable.height, font_size) {
    spots = flowed(@heights, lines)
    if @width_at(spots, font_size) > printable.width { continue }
    area = Area { ..printable, height: F64(lines) * line_height * font_size }
    top = area.bottom() + gap_to_room
    rest = Area { ..printable, top, height: printable.bottom() - top }
    return Layout { area, rest, font_size, spots }
  }

  none
}

fn Key.down_side(self, font_size: F64) -> Layout? {
  lines = lines_in(printable.height, font_size)
  spots = flowed(@heights, lines)
  width = @width_at(spots, font_size)
  if @fewest_lines() > lines or width > largest_share * printable.width { return none }
  area = Area { ..printable, left: printable.right() - width, width }
  rest = Area { ..printable, width: printable.width - width - gap_to_room }
  Layout { area, rest, font_size, spots }
}

pub fn Key.svg(self, layout: Layout) -> Html {
  var texts = List<Html>()
  for at, entry in @entries {
    (column, line) = layout.spots[at]
    left = layout.area.left + F64(column * (@width + column_gap)) * char_width * layout.font_size
    if line == 1 and at < @row_count { texts.push(@heading.svg(layout, left, 0, "bold")) }
    texts.push(entry.svg(layout, left, line, "normal"))
  }

  "<g id=\"key\" font-family=\"'DejaVu Sans Mono', Menlo, Consolas, monospace\">\n{texts}</g>\n"
}

fn Entry.svg(self, layout: Layout, left: F64, first_line: Int, weight: Str) -> Html {
  size = layout.font_size
  var texts = List<Html>()
  for cell in @cells {
    x = left + F64(cell.indent) * char_width * size
    var spans = List<Html>()
    for below, line in cell.lines {
      y = layout.area.top + (F64(first_line + below) * line_height + 1.0) * size
      spans.push("<tspan x=\"{mm(x)}\" y=\"{mm(y)}\">{line}</tspan>")
    }

    texts.push("""
      <text font-size="{mm(size)}" font-weight="{weight}" xml:space="preserve">{spans}</text>

      """)
  }

  Html.join(texts)
}
