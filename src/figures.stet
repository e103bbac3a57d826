// Draws the pieces' shapes. A rectangle faces its thick edge, and src/arrows.stet adds an arrow
// where that can't be seen.
import markup
import math { pi }
import ./paper { Area, View, mm }
import ./pieces { Facing, PlacedPiece }
import ./room { Room }

// A rectangle, or the circle that fills it.
pub data Outline { area: Area, is_round: Bool }

pub fn Outline.meets(self, area: Area) -> Bool {
  if not @area.meets(area) { return false }
  across = max((area.center_x() - @area.center_x()).abs() - area.width / 2.0, 0.0)
  down = max((area.center_y() - @area.center_y()).abs() - area.height / 2.0, 0.0)
  not @is_round or 4.0 * (across * across + down * down) < @area.width * @area.width
}

pub fn Outline.holds(self, area: Area) -> Bool {
  if not @area.holds(area) { return false }
  across = (area.center_x() - @area.center_x()).abs() + area.width / 2.0
  down = (area.center_y() - @area.center_y()).abs() + area.height / 2.0
  not @is_round or 4.0 * (across * across + down * down) <= @area.width * @area.width
}

// Lines get thinner on a small outline, so that they don't fill it, but never too thin to print.
fn Outline.line_width(self) -> F64 { (@area.longer_side() / 25.0).clamp(0.08, 0.2) }

// The strip along the inside of the edge that a rectangle faces.
pub fn Outline.thick_edge(self, facing: Facing) -> Area {
  thickness = min(1.0, @area.shorter_side() / 8.0)
  match facing {
    :up => Area { ..@area, height: thickness }
    :left => Area { ..@area, width: thickness }
    :down => Area { ..@area, top: @area.bottom() - thickness, height: thickness }
    :right => Area { ..@area, left: @area.right() - thickness, width: thickness }
  }
}

// The part of its area that's inside its line, and inside a thick edge for each of the facings.
pub fn Outline.interior(self, facings: [Facing]) -> Area {
  var left = @area.left, top = @area.top, right = @area.right(), bottom = @area.bottom()
  for facing in facings {
    strip = @thick_edge(facing)
    match facing {
      :up => top = strip.bottom()
      :left => left = strip.right()
      :down => bottom = strip.top
      :right => right = strip.left
    }
  }

  margin = min(@line_width(), @area.shorter_side() / 8.0)
  Area { left, top, width: right - left, height: bottom - top }.inset(margin)
}

// One outline on the page. Pieces that are stacked exactly on each other share a figure, so that
// none of them hides another's number or its thick edge.
pub data Figure {
  outline: Outline,
  is_overlapping: Bool,
  numbers: List<Int>,
  facings: List<Facing>,
}

// The figures from the bottom up, which is from the largest to the smallest.
pub fn of(room: Room, view: View) -> List<Figure> {
  order =
    List.filled_by(room.pieces.size, at => at).sorted_by(at => stacking_order(room.pieces[at]))
  order.chunks_by(at => stacking_order(room.pieces[at])).map(twins => Figure {
    outline: Outline {
      area: view.area_of(room.pieces[twins[0]]),
      is_round: room.pieces[twins[0]].piece.shape is :round(_),
    },
    is_overlapping: room.is_overlapping[twins[0]],  // With one outline, all overlap or none does.
    numbers: twins.map(at => at + 1),
    facings: Facing.all.filter(facing => twins.any(at => room.pieces[at].facing() == facing)),
  })
}

// Larger pieces come first, and two pieces tie just if they have the same outline.
fn stacking_order(placed: PlacedPiece) -> (F64, (Int, Int), Int, Int) {
  (along_x, along_y) = placed.span()
  size = F64(along_x * along_y) * if placed.piece.shape is :round(_) { pi / 4.0 } else { 1.0 }
  (-size, (along_x, along_y), -placed.pose.y, placed.pose.x)
}

pub fn Figure.stroke_width(self) -> F64 {
  @outline.line_width() * if @is_overlapping { 2.0 } else { 1.0 }
}

// The box around all that it covers, with its outline.
pub fn Figure.painted(self) -> Area { @outline.area.inset(-@stroke_width() / 2.0) }

pub fn Figure.thick_edges(self) -> List<Area> {
  @facings.map(facing => @outline.thick_edge(facing))
}

pub fn Figure.svg(self) -> Html {
  // In black and white, an overlapping piece is the only thing that's shaded.
  (fill, stroke) = if @is_overlapping { ("#ff6060", "#c00000") } else { ("#fff", "#000") }
  line = mm(@stroke_width())
  area = @outline.area
  shape: Html = if @outline.is_round {
    """
      <circle cx="{mm(area.center_x())}" cy="{mm(area.center_y())}" r="{mm(area.width / 2.0)}" fill="{fill}" stroke="{stroke}" stroke-width="{line}"/>

      """
  } else {
    """
      <rect x="{mm(area.left)}" y="{mm(area.top)}" width="{mm(area.width)}" height="{mm(area.height)}" fill="{fill}" stroke="{stroke}" stroke-width="{line}"/>

      """
  }

  Html.join(@numbers.map(_ => shape) + @facings.map(facing => @thick_edge_svg(facing)))
}

fn Figure.thick_edge_svg(self, facing: Facing) -> Html {
  strip = @outline.thick_edge(facing)
  (x1, y1, x2, y2, thickness) = match facing {
    :up | :down => (strip.left, strip.center_y(), strip.right(), strip.center_y(), strip.height)
    :left | :right => (strip.center_x(), strip.top, strip.center_x(), strip.bottom(), strip.width)
  }

  """
    <line x1="{mm(x1)}" y1="{mm(y1)}" x2="{mm(x2)}" y2="{mm(y2)}" stroke="#000" stroke-width="{mm(thickness)}"/>

    """
}
