// Sets numbers in rows, and writes them. src/labels.stet chooses where they go.
import markup
import ./figures { Outline }
import ./paper { Area, mm }

// Digits are narrowed, so that three of them can be taller on a chair.
const narrowing = 0.8

// These are multiples of the font's size. They fit both of the fonts that we ask for, and most
// others have narrower digits.
const digit_width = 0.64 * narrowing
const digit_height = 0.73
const line_height = 0.9
const space_width = 0.4

// The rows and columns that `count` numbers are set in. Its width and height are multiples of the
// font's size too.
pub type Block { count: Int, columns: Int, digits: Int }

// The block in which these numbers, from the least to the greatest, can be largest in an outline.
pub fn Block.fitting(numbers: [Int], outline: Outline, interior: Area) -> Block {
  (count, digits) = (numbers.size, "{numbers[numbers.size - 1]}".size)
  choices = List.filled_by(count, at => Block { count, columns: at + 1, digits })
  choices.max_by(block => block.size_in(outline, interior)) else panic("a figure has a number")
}

fn Block.column_width(self) -> F64 { F64(@digits) * digit_width + space_width }
pub fn Block.width(self) -> F64 { F64(@columns) * @column_width() - space_width }
pub fn Block.height(self) -> F64 { F64(@count.ceil_div(@columns)) * line_height }

pub fn Block.area_at(self, center: Area, size: F64) -> Area {
  paper.centered(center.center_x(), center.center_y(), @width() * size, @height() * size)
}

// The same, with enough space around it that another number wouldn't be read as more of its digits.
pub fn Block.spaced_area_at(self, center: Area, size: F64) -> Area {
  @area_at(center, size).inset(-space_width * size / 2.0)
}

// The largest font that fits it in the space.
pub fn Block.size_for(self, space: Area) -> F64 {
  min(space.width / @width(), space.height / @height())
}

// The largest font that fits it in the interior of an outline.
pub fn Block.size_in(self, outline: Outline, interior: Area) -> F64 {
  if outline.is_round { interior.width / @width().hypot(@height()) } else { @size_for(interior) }
}

// Cuts the space into gaps between the obstacles, and returns the one that fits the largest font,
// if that's over `least`.
pub fn Block.largest_gap(self, space: Area, obstacles: [Area], least: F64) -> Area? {
  if @size_for(space) <= least { return none }
  var inside = obstacles.filter(area => area.meets(space))
  if inside.is_empty() { return space }
  hole = inside.swap_remove(inside.size / 2)
  var best: Area? = none
  for part in space.without(hole) {
    best = @largest_gap(part, inside, best.map(gap => @size_for(gap)) else least) else best
  }

  best
}

// Writes the numbers, in the font that fills the area.
pub fn Block.svg(self, numbers: [Int], area: Area) -> Html {
  size = area.height / @height()
  var lines = List<Html>()
  for at, number in numbers {
    // This is where it starts, since some viewers can't center text that's narrowed.
    x = area.left + F64(at % @columns) * @column_width() * size
    y = area.top + ((F64(at / @columns) + 0.5) * line_height + digit_height / 2.0) * size
    lines.push("""
      <text transform="translate({mm(x)} {mm(y)}) scale({mm(narrowing)} 1)" font-size="{mm(size)}">{number}</text>

      """)
  }

  Html.join(lines)
}
