// Writes each figure's numbers where they can be read.
import markup
import ./figures { Figure, Outline }
import ./paper { Area, mm }

// Digits are narrowed, so that three of them can be taller on a chair.
const narrowing = 0.8

// These are multiples of the font's size. They fit both of the fonts that we ask for, and most
// others have narrower digits.
const digit_width = 0.64 * narrowing
const digit_height = 0.73
const line_height = 0.9
const space_width = 0.4

// Sizes of the font.
const largest_size = 3.5
const readable_size = 2.0
const unreadable_size = 1.2

// A figure's numbers, set in rows.
data Block { numbers: [Int], columns: Int, digits: Int }

fn Block.column_width(self) -> F64 { F64(@digits) * digit_width + space_width }
fn Block.width(self) -> F64 { F64(@columns) * @column_width() - space_width }
fn Block.height(self) -> F64 { F64(@numbers.size.ceil_div(@columns)) * line_height }

// The largest font that fits it in the figure.
fn Block.size_in(self, figure: Figure) -> F64 {
  space = figure.interior()
  if figure.is_round { return space.width / @width().hypot(@height()) }
  min(space.width / @width(), space.height / @height())
}

fn block_for(figure: Figure) -> Block {
  numbers = figure.numbers[..]
  digits = "{numbers[numbers.size - 1]}".size
  choices = List.filled_by(numbers.size, at => Block { numbers, columns: at + 1, digits })
  choices.max_by(block => block.size_in(figure)) else panic("a figure has a number")
}

// `stacked` has the figures from the bottom up.
pub fn svg(stacked: [Figure], frame: Area) -> Html {
  outlines = stacked.map(figure => figure.outline())
  var taken = List<Area>(), lines = List<Html>()
  for at, figure in reverse stacked {
    block = block_for(figure)
    size = min(block.size_in(figure), largest_size)
    outside = if size < unreadable_size { beside(outlines, at, block, taken, frame) } else { none }
    free = outside else within(figure, block, size, outlines[at + 1..], taken)
    if free is some(area) { taken.push(area) }

    // In a heap of pieces there's no free place, and the number goes on top of the others.
    area = free else spot_on(figure, block, size, _ => true) else panic("it fits at the center")
    lines.push(block.svg(area))
  }

  "<g id=\"numbers\" font-family=\"Verdana, 'DejaVu Sans', sans-serif\">\n{lines}</g>\n"
}

// How far a number may move from its figure's center toward an edge.
const shifts = [0.0, -0.5, 0.5, -0.9, 0.9]

// A place on the figure, near its center. It keeps off the figures above if it can still be read
// there, and otherwise at least off their numbers.
fn within(figure: Figure, block: Block, size: F64, above: [Outline], taken: [Area]) -> Area? {
  covers = above.filter(other => other.area.meets(figure.area))
  numbers = taken.filter(area => area.meets(figure.area))
  sizes = [size, 0.75 * size, 0.5 * size, 0.35 * size]
  for smaller in sizes.filter(one => one >= min(size, readable_size)) {
    spot = spot_on(figure, block, smaller, area => {
      not covers.any(other => other.meets(area)) and not numbers.any(other => other.meets(area))
    })

    if spot is some(area) { return area }
  }

  for smaller in sizes {
    spot = spot_on(figure, block, smaller, area => not numbers.any(other => other.meets(area)))
    if spot is some(area) { return area }
  }

  none
}

fn spot_on(figure: Figure, block: Block, size: F64, is_free: fn(Area) -> Bool) -> Area? {
  space = figure.interior()
  (width, height) = (block.width() * size, block.height() * size)
  for across in shifts {
    for down in shifts {
      x = space.center_x() + across * (space.width - width) / 2.0
      y = space.center_y() + down * (space.height - height) / 2.0
      area = paper.centered(x, y, width, height)
      if figure.outline().holds(area) and is_free(area) { return area }
    }
  }

  none
}

// A place next to a figure that's too small for its number, where no other figure is as close.
fn beside(stacked: [Outline], at: Size, block: Block, taken: [Area], frame: Area) -> Area? {
  gap = 0.3
  own = stacked[at].area
  (width, height) = (block.width() * readable_size, block.height() * readable_size)
  (across, down) = ((own.width + width) / 2.0 + gap, (own.height + height) / 2.0 + gap)
  for (x, y) in [(0.0, -down), (across, 0.0), (0.0, down), (-across, 0.0)] {
    area = paper.centered(own.center_x() + x, own.center_y() + y, width, height)
    around = area.inset(-2.0 * gap)
    is_in_the_way = stacked[at + 1..].any(other => other.meets(around))
      or stacked[..at].any(other => other.meets(around) and not other.holds(own))
      or taken.any(other => other.meets(around))
    if frame.holds(area) and not is_in_the_way { return area }
  }

  none
}

fn Block.svg(self, area: Area) -> Html {
  size = area.height / @height()
  var lines = List<Html>()
  for at, number in @numbers {
    // This is where it starts, since some viewers can't center text that's narrowed.
    x = area.left + F64(at % @columns) * @column_width() * size
    y = area.top + ((F64(at / @columns) + 0.5) * line_height + digit_height / 2.0) * size
    lines.push("""
      <text transform="translate({mm(x)} {mm(y)}) scale({mm(narrowing)} 1)" font-size="{mm(size)}">{number}</text>

      """)
  }

  Html.join(lines)
}
