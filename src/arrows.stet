// Points out which way a rectangle faces, if it's too thin to have a thick edge or other pieces
// hide that edge. Arrows are drawn on top of all the pieces.
import markup
import ./figures { Figure }
import ./paper { Area, mm }
import ./pieces { Facing }
import ./stacking { Stack }

// An arrow is twice as wide as it's long. The longest fits between the furniture and the frame.
const longest = 2.0
const shortest_printed = 0.6
const finest = 1e-8  // The file has too few decimal places for less.

pub data Arrow { area: Area, facing: Facing }

// On the page, where y runs down.
table direction_of(facing: Facing) -> (F64, F64) {
  :up    => (0.0, -1.0)
  :left  => (-1.0, 0.0)
  :down  => (0.0, 1.0)
  :right => (1.0, 0.0)
}

pub fn of(stack: Stack) -> List<Arrow> {
  painted = stack.figures.map(figure => figure.painted())
  var wanted = List<(Size, Facing)>(), thick_edges = List<Area>()
  for at, figure in stack.figures {
    for facing in figure.facings {
      visible = visible_thick_edge(figure, facing, painted[at + 1..])
      if visible is some(part) { thick_edges.push(part) } else { wanted.push((at, facing)) }
    }
  }

  var arrows = List<Arrow>(), taken = List<Area>()
  for (at, facing) in reverse wanted {
    own = stack.outline(at).area
    length = (own.longer_side() / 5.0).clamp(shortest_printed, longest)
    reach = own.inset(-2.0 * length)
    others = stack.neighbors(at, reach)
    near = Surroundings {
      arrows: taken.filter(area => area.meets(reach)),
      features: others.all().map(other => stack.outline(other).area)
        + thick_edges.filter(area => area.meets(reach)),
    }

    free = spot_for(own, facing, length, near)
      else if stack.is_in_heap(at, others) { none } else { shrunk(own, facing, length, near) }

    if free is some(area) { taken.push(area) }

    // In a heap it would take too long to search on, so the arrow goes on top of the others.
    arrows.push(Arrow { area: free else usual_spot(own, facing, length), facing })
  }

  arrows
}

// A part of the thick edge that's clear of the covers, and is plainly thicker than the outline.
fn visible_thick_edge(figure: Figure, facing: Facing, covers: [Area]) -> Area? {
  strip = figure.outline.thick_edge(facing)
  least = 1.5 * figure.stroke_width()
  if strip.shorter_side() < least { return none }
  var parts: List<Area> = [strip]
  for cover in covers {
    if not cover.meets(strip) { continue }
    parts = parts
      .flat_map(part => if cover.meets(part) { copy part.without(cover)[..] } else { [part] })
      .filter(part => part.shorter_side() >= least and part.longer_side() >= strip.shorter_side())
    if parts.is_empty() { return none }
  }

  parts.max_by(part => part.longer_side())
}

// What an arrow mustn't hide. The features are the other figures, and the visible thick edges.
data Surroundings { arrows: List<Area>, features: List<Area> }

// An arrow may lie on a feature that's at least twice as large.
fn Surroundings.obstacles(self, reach: Area, length: F64) -> List<Area> {
  @arrows.filter(area => area.meets(reach))
    + @features.filter(area => area.longer_side() < 4.0 * length and area.meets(reach))
}

// The arrow stands on the middle of the edge that its figure faces.
fn usual_spot(own: Area, facing: Facing, length: F64) -> Area {
  (dx, dy) = direction_of(facing)
  (width, height) = if dx == 0.0 { (2.0 * length, length) } else { (length, 2.0 * length) }
  x = own.center_x() + dx * (own.width + width) / 2.0
  y = own.center_y() + dy * (own.height + height) / 2.0
  paper.centered(x, y, width, height)
}

// A place along the edge, or else further back on the figure, where the arrow hides nothing. It
// leaves a gap around itself, so that arrows can't fill all the space on another figure.
fn spot_for(own: Area, facing: Facing, length: F64, near: Surroundings) -> Area? {
  gap = length / 8.0
  obstacles = near.obstacles(own.inset(-length - gap), length)
  (dx, dy) = direction_of(facing)
  (width, depth) = if dx == 0.0 { (own.width, own.height) } else { (own.height, own.width) }
  slack = max(width / 2.0 - length, 0.0)
  usual = usual_spot(own, facing, length).inset(-gap)
  free = slid(usual, (dy, dx), -slack, slack, obstacles)
    else slid(usual, (-dx, -dy), 0.0, depth, obstacles)
  free?.inset(gap)
}

// Moves an area along x or y by the least distance, from `low` to `high`, that clears the
// obstacles.
fn slid(area: Area, direction: (F64, F64), low: F64, high: F64, obstacles: [Area]) -> Area? {
  (dx, dy) = direction
  (first, last) = (area.moved(low * dx, low * dy), area.moved(high * dx, high * dy))

  // This only saves time, where thousands of tiny pieces are in the way.
  if obstacles.any(other => other.meets(first) and other.meets(last)) { return none }
  track = first.joined(last)
  blocked = obstacles.filter(other => other.meets(track)).map(other => {
    distance = (other.center_x() - area.center_x()) * dx + (other.center_y() - area.center_y()) * dy
    span = if dy == 0.0 { other.width + area.width } else { other.height + area.height }
    (distance - span / 2.0, distance + span / 2.0)
  })

  var free = List<F64>(), from = low
  for (start, end) in blocked.sorted_by(range => range.0) + [(high, high)] {
    to = min(start, high)
    if from <= to { free.push(0.0.clamp(from, to)) }
    from = max(from, end)
  }

  least = try free.min_by(distance => distance.abs())
  area.moved(least * dx, least * dy)
}

// A place for a shorter arrow, which may have to be enlarged to be seen.
fn shrunk(own: Area, facing: Facing, length: F64, near: Surroundings) -> Area? {
  var shorter = min(length / 2.0, own.longer_side() / 5.0)
  while shorter > finest {
    if spot_for(own, facing, shorter, near) is some(area) { return area }
    shorter /= 2.0
  }

  none
}

pub fn svg(arrows: [Arrow]) -> Html {
  "<g id=\"arrows\">\n{arrows.map(arrow => arrow.svg())}</g>\n"
}

// Its two sides have a white border, so that it shows on a black line too.
fn Arrow.svg(self) -> Html {
  (dx, dy) = direction_of(@facing)
  length = @area.shorter_side()
  border = length / 12.0
  (x, y) = (@area.center_x() - dx * length / 2.0, @area.center_y() - dy * length / 2.0)
  size = length - border
  corners = [(-dy, dx), (dx, dy), (dy, -dx)].map(
    ((across, down)) => "{mm(x + across * size)},{mm(y + down * size)}"
  )
  """
    <polyline points="{corners.join(" ")}" fill="#000" stroke="#fff" stroke-width="{mm(border)}"/>

    """
}
