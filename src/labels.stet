// Writes each figure's numbers where they can be read. They keep off the marks, which are the thick
// edges and the arrows together.
import markup
import ./figures { Figure, Outline }
import ./paper { Area, mm }
import ./stacking { Stack }

// Digits are narrowed, so that three of them can be taller on a chair.
const narrowing = 0.8

// These are multiples of the font's size. They fit both of the fonts that we ask for, and most
// others have narrower digits.
const digit_width = 0.64 * narrowing
const digit_height = 0.73
const line_height = 0.9
const space_width = 0.4

// Sizes of the font.
const largest_size = 3.5
const readable_size = 2.0
const unreadable_size = 1.2

// A figure's numbers, set in rows.
data Block { numbers: [Int], columns: Int, digits: Int }

fn Block.column_width(self) -> F64 { F64(@digits) * digit_width + space_width }
fn Block.width(self) -> F64 { F64(@columns) * @column_width() - space_width }
fn Block.height(self) -> F64 { F64(@numbers.size.ceil_div(@columns)) * line_height }

fn Block.area_at(self, center: Area, size: F64) -> Area {
  paper.centered(center.center_x(), center.center_y(), @width() * size, @height() * size)
}

// The largest font that fits it in the space.
fn Block.size_for(self, space: Area) -> F64 {
  min(space.width / @width(), space.height / @height())
}

// The largest font that fits it in the figure.
fn Block.size_in(self, figure: Figure) -> F64 {
  space = figure.interior()
  if figure.outline.is_round { space.width / @width().hypot(@height()) } else { @size_for(space) }
}

fn block_for(figure: Figure) -> Block {
  numbers = figure.numbers[..]
  digits = "{numbers[numbers.size - 1]}".size
  choices = List.filled_by(numbers.size, at => Block { numbers, columns: at + 1, digits })
  choices.max_by(block => block.size_in(figure)) else panic("a figure has a number")
}

// The font of its numbers, if nothing is in their way.
fn size_on(figure: Figure) -> F64 { min(block_for(figure).size_in(figure), largest_size) }

pub fn svg(stack: Stack, arrows: [Area], frame: Area) -> Html {
  marks = arrows + stack.figures.flat_map(figure => figure.thick_edges())
  var taken = List<Area>(), lines = List<Html>()
  var is_numbered = List.filled(stack.figures.size, false)
  for at, figure in reverse stack.figures {
    if is_numbered[at] { continue }
    own = block_for(figure)
    if size_on(figure) < unreadable_size
        and beside(stack, at, own, taken, marks, frame) is some(area) {
      taken.push(area)
      lines.push(own.svg(area))
      continue
    }

    others = stack.neighbors(at, figure.outline.area)
    (beneath, above) = (others.beneath[..], others.above[..])
    is_heaped = stack.is_in_heap(at, others)
    host = if is_heaped { figure } else { shared_with(figure, stack, beneath, edit is_numbered) }
    (block, size) = (block_for(host), size_on(host))
    var obstacles = taken.filter(area => area.meets(host.outline.area))
    if not is_heaped {
      obstacles.append(marks_on(host.outline.area, arrows, stack, above))
    }

    free = within(host, block, size, above.map(other => stack.outline(other)), obstacles)
      else if is_heaped {
        none
      } else {
        block.squeezed(host.core(), size, obstacles)
          else block.near(host, size, copy taken + copy marks)
      }

    if free is some(area) { taken.push(area) }

    // In a heap it would take too long to search on, so the number goes on top of the others.
    lines.push(block.svg(free else block.area_at(host.interior(), size)))
  }

  "<g id=\"numbers\" font-family=\"Verdana, 'DejaVu Sans', sans-serif\">\n{lines}</g>\n"
}

// The marks that can be seen on a figure's area. It hides the thick edges of those beneath it.
fn marks_on(area: Area, arrows: [Area], stack: Stack, above: [Size]) -> List<Area> {
  var marks = arrows.filter(arrow => arrow.meets(area))
  for at in above {
    for facing in stack.figures[at].facings { marks.push(stack.outline(at).thick_edge(facing)) }
  }

  marks
}

// A figure's number can leave too little space for that of one beneath it, as a seat pad's does for
// its chair's. Then they share the part that they have in common, which is returned as one figure
// with all their numbers.
fn shared_with(
  figure: Figure,
  stack: Stack,
  beneath: [Size],
  edit is_numbered: List<Bool>,
) -> Figure {
  var host = figure, common = figure.core()
  var number = claimed_on(host)
  for at in reverse beneath {
    other = stack.figures[at]
    if not other.outline.area.meets(number) or is_numbered[at] { continue }
    block = block_for(other)
    alone = block.largest_gap(other.core(), [number], 0.0).map(gap => block.size_for(gap)) else 0.0
    joined = Figure {
      ..host,
      outline: Outline { area: common.common(other.core()), is_round: false },
      numbers: (host.numbers + other.numbers).sorted(),
      facings: [],
    }

    if alone >= min(size_on(other), readable_size) or alone >= size_on(joined) { continue }
    is_numbered[at] = true
    common = joined.outline.area
    number = claimed_on(joined)
    host = joined
  }

  host
}

// What a figure's numbers take up at its center, with enough space around them that another number
// wouldn't be read as more of their digits.
fn claimed_on(figure: Figure) -> Area {
  size = size_on(figure)
  block_for(figure).area_at(figure.interior(), size).inset(-space_width * size / 2.0)
}

// How far a number may move from its figure's center toward an edge.
const shifts = [0.0, -0.5, 0.5, -0.9, 0.9]

// A place on the figure, near its center. It keeps off the figures above if it can still be read
// there, and otherwise at least off their numbers and marks.
fn within(figure: Figure, block: Block, size: F64, covers: [Outline], obstacles: [Area]) -> Area? {
  sizes = [size, 0.75 * size, 0.5 * size, 0.35 * size]
  for smaller in sizes.filter(one => one >= min(size, readable_size)) {
    spot = spot_on(figure, block, smaller, area => {
      not covers.any(other => other.meets(area)) and not obstacles.any(other => other.meets(area))
    })

    if spot is some(area) { return area }
  }

  for smaller in sizes {
    spot = spot_on(figure, block, smaller, area => not obstacles.any(other => other.meets(area)))
    if spot is some(area) { return area }
  }

  none
}

fn spot_on(figure: Figure, block: Block, size: F64, is_free: fn(Area) -> Bool) -> Area? {
  space = figure.interior()
  (width, height) = (block.width() * size, block.height() * size)
  for across in shifts {
    for down in shifts {
      x = space.center_x() + across * (space.width - width) / 2.0
      y = space.center_y() + down * (space.height - height) / 2.0
      area = paper.centered(x, y, width, height)
      if figure.outline.holds(area) and is_free(area) { return area }
    }
  }

  none
}

// A place in the largest gap between the obstacles, in a font that may be far smaller than `size`.
fn Block.squeezed(self, space: Area, size: F64, obstacles: [Area]) -> Area? {
  gap = try @largest_gap(space, obstacles, size / 20.0)

  // It doesn't fill the gap, or it would run into the next number.
  @area_at(gap, min(0.8 * @size_for(gap), size))
}

// The last resort, for a figure that has no gap: the search spreads out until there's one.
fn Block.near(self, figure: Figure, size: F64, obstacles: [Area]) -> Area {
  var reach = size / 4.0
  loop {
    if @squeezed(figure.core().inset(-reach), size, obstacles) is some(area) { return area }
    reach *= 2.0
  }
}

// Cuts the space into gaps between the obstacles, and returns the one that fits the largest font,
// if that's over `least`.
fn Block.largest_gap(self, space: Area, obstacles: [Area], least: F64) -> Area? {
  if @size_for(space) <= least { return none }
  var inside = obstacles.filter(area => area.meets(space))
  if inside.is_empty() { return space }
  hole = inside.swap_remove(inside.size / 2)
  var best: Area? = none
  for part in space.without(hole) {
    best = @largest_gap(part, inside, best.map(gap => @size_for(gap)) else least) else best
  }

  best
}

// A place next to a figure that's too small for its number, where no other figure is as close, but
// for those on the same spot.
fn beside(
  stack: Stack,
  at: Size,
  block: Block,
  taken: [Area],
  marks: [Area],
  frame: Area,
) -> Area? {
  gap = 0.3
  own = stack.outline(at).area
  center = paper.centered(own.center_x(), own.center_y(), 0.0, 0.0)
  (width, height) = (block.width() * readable_size, block.height() * readable_size)
  (across, down) = ((own.width + width) / 2.0 + gap, (own.height + height) / 2.0 + gap)
  middles = [(0.0, -down), (across, 0.0), (0.0, down), (-across, 0.0)]

  // An arrow may have the middle of a long side.
  (aside_x, aside_y) = (own.width / 3.0, own.height / 3.0)
  off_middle = if own.width > own.height {
    [(aside_x, -down), (aside_x, down)]
  } else {
    [(across, aside_y), (-across, aside_y)]
  }

  for (x, y) in middles[..] + off_middle[..] {
    area = paper.centered(own.center_x() + x, own.center_y() + y, width, height)
    around = area.inset(-2.0 * gap)
    is_in_the_way = stack.any_neighbor(at, around, other => {
      outline = stack.outline(other)
      crowds(outline, area, around, center) and not (other < at and outline.holds(own))
    })
      or taken.any(other => other.meets(around))
      or marks.any(mark => mark.meets(area))
    if frame.holds(area) and not is_in_the_way { return area }
  }

  none
}

fn crowds(other: Outline, area: Area, around: Area, center: Area) -> Bool {
  other.meets(around) and (other.meets(area) or not other.holds(center))
}

fn Block.svg(self, area: Area) -> Html {
  size = area.height / @height()
  var lines = List<Html>()
  for at, number in @numbers {
    // This is where it starts, since some viewers can't center text that's narrowed.
    x = area.left + F64(at % @columns) * @column_width() * size
    y = area.top + ((F64(at / @columns) + 0.5) * line_height + digit_height / 2.0) * size
    lines.push("""
      <text transform="translate({mm(x)} {mm(y)}) scale({mm(narrowing)} 1)" font-size="{mm(size)}">{number}</text>

      """)
  }

  Html.join(lines)
}
