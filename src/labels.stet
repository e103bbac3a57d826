// Puts each figure's numbers where they can be read. They keep off the marks, which are the thick
// edges and the arrows together.
import markup
import ./blocks { Block }
import ./figures { Figure, Outline }
import ./paper { Area }
import ./stacking { Stack }

// Sizes of the font.
const largest_size = 3.5
const readable_size = 2.0
const unreadable_size = 1.2

fn block_for(figure: Figure) -> Block {
  Block.fitting(figure.numbers, figure.outline, figure.interior())
}

// The font of its numbers, if nothing is in their way.
fn size_on(figure: Figure) -> F64 {
  min(block_for(figure).size_in(figure.outline, figure.interior()), largest_size)
}

// Some numbers, and where they go.
pub type Label { numbers: List<Int>, block: Block, area: Area }

pub fn of(stack: Stack, arrows: [Area], frame: Area) -> List<Label> {
  marks = arrows + stack.figures.flat_map(figure => figure.thick_edges())
  var taken = List<Area>(), labels = List<Label>()
  var is_numbered = List.filled(stack.figures.size, false)
  for at, figure in reverse stack.figures {
    if is_numbered[at] { continue }
    own = block_for(figure)
    if size_on(figure) < unreadable_size
        and beside(stack, at, own, taken, marks, frame) is some(area) {
      taken.push(area)
      labels.push(Label { numbers: figure.numbers, block: own, area })
      continue
    }

    others = stack.neighbors(at, figure.outline.area)
    (beneath, above) = (others.beneath[..], others.above[..])
    is_heaped = stack.is_in_heap(at, others)
    host = if is_heaped { figure } else { shared_with(figure, stack, beneath, edit is_numbered) }
    (block, size) = (block_for(host), size_on(host))
    var obstacles = taken.filter(area => area.meets(host.outline.area))
    if not is_heaped {
      obstacles.append(marks_on(host.outline.area, arrows, stack, above))
    }

    free = within(host, block, size, above.map(other => stack.outline(other)), obstacles)
      else if is_heaped {
        none
      } else {
        squeezed(block, host.core(), size, obstacles)
          else near(block, host, size, copy taken + copy marks)
      }

    if free is some(area) { taken.push(area) }

    // In a heap it would take too long to search on, so the number goes on top of the others.
    area = free else block.area_at(host.interior(), size)
    labels.push(Label { numbers: host.numbers, block, area })
  }

  labels
}

// The marks that can be seen on a figure's area. It hides the thick edges of those beneath it.
fn marks_on(area: Area, arrows: [Area], stack: Stack, above: [Size]) -> List<Area> {
  var marks = arrows.filter(arrow => arrow.meets(area))
  for at in above {
    for facing in stack.figures[at].facings { marks.push(stack.outline(at).thick_edge(facing)) }
  }

  marks
}

// A figure's number can leave too little space for that of one beneath it, as a seat pad's does for
// its chair's. Then they share the part that they have in common, which is returned as one figure
// with all their numbers.
fn shared_with(
  figure: Figure,
  stack: Stack,
  beneath: [Size],
  edit is_numbered: List<Bool>,
) -> Figure {
  var host = figure, common = figure.core()
  var number = claimed_on(host)
  for at in reverse beneath {
    other = stack.figures[at]
    if not other.outline.area.meets(number) or is_numbered[at] { continue }
    block = block_for(other)
    alone = block.largest_gap(other.core(), [number], 0.0).map(gap => block.size_for(gap)) else 0.0
    joined = Figure {
      ..host,
      outline: Outline { area: common.common(other.core()), is_round: false },
      numbers: (host.numbers + other.numbers).sorted(),
      facings: [],
    }

    if alone >= min(size_on(other), readable_size) or alone >= size_on(joined) { continue }
    is_numbered[at] = true
    common = joined.outline.area
    number = claimed_on(joined)
    host = joined
  }

  host
}

// What a figure's numbers take up at its center.
fn claimed_on(figure: Figure) -> Area {
  block_for(figure).spaced_area_at(figure.interior(), size_on(figure))
}

// How far a number may move from its figure's center toward an edge.
const shifts = [0.0, -0.5, 0.5, -0.9, 0.9]

// A place on the figure, near its center. It keeps off the figures above if it can still be read
// there, and otherwise at least off their numbers and marks.
fn within(figure: Figure, block: Block, size: F64, covers: [Outline], obstacles: [Area]) -> Area? {
  sizes = [size, 0.75 * size, 0.5 * size, 0.35 * size]
  for smaller in sizes.filter(one => one >= min(size, readable_size)) {
    spot = spot_on(figure, block, smaller, area => {
      not covers.any(other => other.meets(area)) and not obstacles.any(other => other.meets(area))
    })

    if spot is some(area) { return area }
  }

  for smaller in sizes {
    spot = spot_on(figure, block, smaller, area => not obstacles.any(other => other.meets(area)))
    if spot is some(area) { return area }
  }

  none
}

fn spot_on(figure: Figure, block: Block, size: F64, is_free: fn(Area) -> Bool) -> Area? {
  space = figure.interior()
  (width, height) = (block.width() * size, block.height() * size)
  for across in shifts {
    for down in shifts {
      x = space.center_x() + across * (space.width - width) / 2.0
      y = space.center_y() + down * (space.height - height) / 2.0
      area = paper.centered(x, y, width, height)
      if figure.outline.holds(area) and is_free(area) { return area }
    }
  }

  none
}

// A place in the largest gap between the obstacles, in a font that may be far smaller than `size`.
fn squeezed(block: Block, space: Area, size: F64, obstacles: [Area]) -> Area? {
  gap = try block.largest_gap(space, obstacles, size / 20.0)

  // It doesn't fill the gap, or it would run into the next number.
  block.area_at(gap, min(0.8 * block.size_for(gap), size))
}

// The last resort, for a figure that has no gap: the search spreads out until there's one.
fn near(block: Block, figure: Figure, size: F64, obstacles: [Area]) -> Area {
  var reach = size / 4.0
  loop {
    if squeezed(block, figure.core().inset(-reach), size, obstacles) is some(area) { return area }
    reach *= 2.0
  }
}

// A place next to a figure that's too small for its number, where no other figure is as close, but
// for those on the same spot.
fn beside(
  stack: Stack,
  at: Size,
  block: Block,
  taken: [Area],
  marks: [Area],
  frame: Area,
) -> Area? {
  gap = 0.3
  own = stack.outline(at).area
  center = paper.centered(own.center_x(), own.center_y(), 0.0, 0.0)
  (width, height) = (block.width() * readable_size, block.height() * readable_size)
  (across, down) = ((own.width + width) / 2.0 + gap, (own.height + height) / 2.0 + gap)
  middles = [(0.0, -down), (across, 0.0), (0.0, down), (-across, 0.0)]

  // An arrow may have the middle of a long side.
  (aside_x, aside_y) = (own.width / 3.0, own.height / 3.0)
  off_middle = if own.width > own.height {
    [(aside_x, -down), (aside_x, down)]
  } else {
    [(across, aside_y), (-across, aside_y)]
  }

  for (x, y) in middles[..] + off_middle[..] {
    area = paper.centered(own.center_x() + x, own.center_y() + y, width, height)
    around = area.inset(-2.0 * gap)
    is_in_the_way = stack.any_neighbor(at, around, other => {
      outline = stack.outline(other)
      crowds(outline, area, around, center) and not (other < at and outline.holds(own))
    })
      or taken.any(other => other.meets(around))
      or marks.any(mark => mark.meets(area))
    if frame.holds(area) and not is_in_the_way { return area }
  }

  none
}

fn crowds(other: Outline, area: Area, around: Area, center: Area) -> Bool {
  other.meets(around) and (other.meets(area) or not other.holds(center))
}

pub fn svg(labels: [Label]) -> Html {
  lines = labels.map(label => label.block.svg(label.numbers, label.area))
  "<g id=\"numbers\" font-family=\"Verdana, 'DejaVu Sans', sans-serif\">\n{lines}</g>\n"
}
