// Draws the pieces' shapes. A rectangle faces its thick edge, and src/arrows.stet adds an arrow
// where that can't be seen.
import markup
import math { pi }
import ./paper { Area, View, mm }
import ./pieces { Facing, PlacedPiece }
import ./room { Room }

// A rectangle, or the circle that fills it.
pub data Outline { area: Area, is_round: Bool }

pub fn Outline.meets(self, area: Area) -> Bool {
  if not @area.meets(area) { return false }
  across = max((area.center_x() - @area.center_x()).abs() - area.width / 2.0, 0.0)
  down = max((area.center_y() - @area.center_y()).abs() - area.height / 2.0, 0.0)
  not @is_round or 4.0 * (across * across + down * down) < @area.width * @area.width
}

pub fn Outline.holds(self, area: Area) -> Bool {
  if not @area.holds(area) { return false }
  across = (area.center_x() - @area.center_x()).abs() + area.width / 2.0
  down = (area.center_y() - @area.center_y()).abs() + area.height / 2.0
  not @is_round or 4.0 * (across * across + down * down) <= @area.width * @area.width
}

// The positions, from `start` up to `end`, of the outlines whose boxes meet the area.
pub fn meeting(outlines: [Outline], start: Size, end: Size, area: Area) -> List<Size> {
  var found = List<Size>()
  for at, outline in outlines[start..end] {
    if outline.area.meets(area) { found.push(start + at) }
  }

  found
}

// One outline on the page. Pieces that are stacked exactly on each other share a figure, so that
// none of them hides another's number or its thick edge.
pub data Figure {
  area: Area,
  is_round: Bool,
  is_overlapping: Bool,
  numbers: List<Int>,
  facings: List<Facing>,
}

// The figures from the bottom up, which is from the largest to the smallest. Wherever the drawing's
// code says `stacked`, it means this list.
pub fn of(room: Room, view: View) -> List<Figure> {
  order = List.filled_by(room.pieces.size, at => at).sorted_by(at => stacking(room.pieces[at]))
  order.chunks_by(at => stacking(room.pieces[at])).map(twins => Figure {
    area: view.area_of(room.pieces[twins[0]]),
    is_round: room.pieces[twins[0]].piece.shape is :round(_),
    is_overlapping: room.is_overlapping[twins[0]],  // With one outline, all overlap or none does.
    numbers: twins.map(at => at + 1),
    facings: Facing.all.filter(facing => twins.any(at => room.pieces[at].facing() == facing)),
  })
}

// Larger pieces come first, and two pieces tie just if they have the same outline.
fn stacking(placed: PlacedPiece) -> (F64, (Int, Int), Int, Int) {
  (along_x, along_y) = placed.span()
  size = F64(along_x * along_y) * if placed.piece.shape is :round(_) { pi / 4.0 } else { 1.0 }
  (-size, (along_x, along_y), -placed.pose.y, placed.pose.x)
}

const most_on_one_spot = 4  // More pieces than this are a heap.

// Whether the figure's center is in a heap. Pieces that only touch there don't make one. `others`
// has the position in `stacked` of each other figure that meets it.
pub fn is_in_heap(figure: Figure, stacked: [Figure], others: [Size]) -> Bool {
  own = figure.area
  spot = paper.centered(own.center_x(), own.center_y(), own.width / 100.0, own.height / 100.0)
  var depth = figure.numbers.size
  for at in others {
    if stacked[at].outline().holds(spot) { depth += stacked[at].numbers.size }
    if depth > most_on_one_spot { return true }
  }

  false
}

// Lines get thinner on a small figure, so that they don't fill it, but never too thin to print.
fn Figure.line_width(self) -> F64 { (@area.longer_side() / 25.0).clamp(0.08, 0.2) }

pub fn Figure.stroke_width(self) -> F64 {
  @line_width() * if @is_overlapping { 2.0 } else { 1.0 }
}

// The box around all that it covers, with its outline.
pub fn Figure.painted(self) -> Area { @area.inset(-@stroke_width() / 2.0) }

// The strip along the inside of the edge that it faces.
pub fn Figure.thick_edge(self, facing: Facing) -> Area {
  thickness = min(1.0, @area.shorter_side() / 8.0)
  match facing {
    :up => Area { ..@area, height: thickness }
    :left => Area { ..@area, width: thickness }
    :down => Area { ..@area, top: @area.bottom() - thickness, height: thickness }
    :right => Area { ..@area, left: @area.right() - thickness, width: thickness }
  }
}

// The part of its area that's inside its outline and its thick edges.
pub fn Figure.interior(self) -> Area {
  var left = @area.left, top = @area.top, right = @area.right(), bottom = @area.bottom()
  for facing in @facings {
    strip = @thick_edge(facing)
    match facing {
      :up => top = strip.bottom()
      :left => left = strip.right()
      :down => bottom = strip.top
      :right => right = strip.left
    }
  }

  margin = min(@line_width(), @area.shorter_side() / 8.0)
  Area { left, top, width: right - left, height: bottom - top }.inset(margin)
}

// The largest rectangle that's all inside its outline and its thick edges.
pub fn Figure.core(self) -> Area {
  space = @interior()
  if @is_round { space.inset(space.width * (1.0 - 0.5.sqrt()) / 2.0) } else { space }
}

pub fn Figure.outline(self) -> Outline { Outline { area: @area, is_round: @is_round } }

pub fn Figure.svg(self) -> Html {
  // In black and white, an overlapping piece is the only thing that's shaded.
  (fill, stroke) = if @is_overlapping { ("#ff6060", "#c00000") } else { ("#fff", "#000") }
  line = mm(@stroke_width())
  area = @area
  shape: Html = if @is_round {
    """
      <circle cx="{mm(area.center_x())}" cy="{mm(area.center_y())}" r="{mm(area.width / 2.0)}" fill="{fill}" stroke="{stroke}" stroke-width="{line}"/>

      """
  } else {
    """
      <rect x="{mm(area.left)}" y="{mm(area.top)}" width="{mm(area.width)}" height="{mm(area.height)}" fill="{fill}" stroke="{stroke}" stroke-width="{line}"/>

      """
  }

  Html.join(@numbers.map(_ => shape) + @facings.map(facing => @thick_edge_svg(facing)))
}

fn Figure.thick_edge_svg(self, facing: Facing) -> Html {
  strip = @thick_edge(facing)
  (x1, y1, x2, y2, thickness) = match facing {
    :up | :down => (strip.left, strip.center_y(), strip.right(), strip.center_y(), strip.height)
    :left | :right => (strip.center_x(), strip.top, strip.center_x(), strip.bottom(), strip.width)
  }

  """
    <line x1="{mm(x1)}" y1="{mm(y1)}" x2="{mm(x2)}" y2="{mm(y2)}" stroke="#000" stroke-width="{mm(thickness)}"/>

    """
}
