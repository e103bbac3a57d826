// Generated rooms whose pieces are crowded around one spot, as their drawings show them.
import random
import ./drawing
import ./overlap { Allowance }
import ./paper { Area }
import ./pieces { PlacedPiece }
import ./room { Room }
import ./source
import ./svg { Element, is_near }

const sizes: List<Text> = [
  "450x450", "400x400", "440x460", "300x300", "900x450", "2400x750", "round 450", "round 400",
  "round 1800", "3000x50", "50x3000", "9000x30", "3000x1", "1x3000", "50x50", "2x3", "1x1",
]

const offsets = [0, 0, 0, 1, 10, 25, 100, 225, 450, 900]

// How far out the pegs that set the scale are. They are always clear of the crowd.
const reaches = [2500, 5000, 13_000, 13_000, 30_000, 100_000, 990_000]

// `areas` has where each of the room's pieces is on the page.
pub data Crowd { room: Room, areas: List<Area>, elements: List<Element> }

// The room has no heap. Its numbers have up to three digits, and it may have any scale.
pub fn generated(seed: Int) -> Crowd {
  var rng = random.new(seed)
  reach = reaches[rng.below(reaches.size)]
  var text = "furniture peg round 1 Peg\nplace peg at {reach},{reach / 2}\n"
  for at in 0..[1, 9, 99][rng.below(3)] {
    text.add("place peg at {-reach - 2 * at},{-reach / 2}\n")
  }

  kinds = List.filled_by(3, _ => sizes[rng.below(sizes.size)])
  var crowded = List<PlacedPiece>()
  for at in 0..2 + rng.below(14) {
    [x, y] = List.filled_by(2, _ => offsets[rng.below(offsets.size)] * (2 * rng.below(2) - 1))
      else panic("there are two")
    lines = "furniture f{at} {kinds[rng.below(3)]} Piece\n"
      + "place f{at} at {x},{y} turn {90 * rng.below(4)}\n"
    more = crowded + pieces.numbered(source.parse(lines))
    if has_heap(more) { continue }
    crowded = more
    text.add(lines)
  }

  of(text, [0, 1_000_000][rng.below(2)])
}

pub fn of(text: Str, allowance: Allowance) -> Crowd {
  room = Room(source.parse(text), allowance)
  elements = svg.elements(drawing.encode(room))
  Crowd { areas: areas_of(room.pieces, elements), room, elements }
}

// In millimeters of floor, with y down.
fn box_around(placed: PlacedPiece) -> Area {
  (width, height) = placed.span()
  paper.centered(F64(placed.pose.x), -F64(placed.pose.y), F64(width), F64(height))
}

// Whether the boxes around more than four of them cover one spot. If any spot has that many, so
// does one that's just inside the left edge of a box and the top edge of another.
fn has_heap(placed: [PlacedPiece]) -> Bool {
  boxes = placed.map(one => box_around(one))
  boxes.any(one => boxes.any(other => {
    spot = Area { left: one.left, top: other.top, width: 0.1, height: 0.1 }
    boxes.count(box => box.meets(spot)) > 4
  }))
}

fn areas_of(placed: [PlacedPiece], elements: [Element]) -> List<Area> {
  boxes = placed.map(one => box_around(one))
  floor = svg.bounds(boxes)
  page = svg.bounds(elements.filter(one => one.is_shape()).map(shape => shape.area()))
  scale = page.width / floor.width
  boxes.map(box => Area {
    left: page.left + (box.left - floor.left) * scale,
    top: page.top + (box.top - floor.top) * scale,
    width: box.width * scale,
    height: box.height * scale,
  })
}

// How far an area is from piece `at`, on the page.
pub fn Crowd.distance(self, at: Size, area: Area) -> F64 {
  own = @areas[at]
  radius = if @room.pieces[at].piece.shape is :round(_) { own.width / 2.0 } else { 0.0 }
  box = own.inset(radius)
  across = max(box.left - area.right(), area.left - box.right())
  down = max(box.top - area.bottom(), area.top - box.bottom())
  max(max(across, 0.0).hypot(max(down, 0.0)) - radius, 0.0)
}

// Whether a reader who enlarges the page can see which way piece `at` faces, by an edge that's
// thicker than its others or by an arrow.
pub fn Crowd.shows_facing(self, at: Size) -> Bool {
  (dx, dy) = [(0.0, -1.0), (-1.0, 0.0), (0.0, 1.0), (1.0, 0.0)][@room.pieces[at].pose.turns]
  own = @areas[at]
  furniture = svg.furniture_in(@elements).filter(one => one.area().meets(own.inset(-3.0)))
  shape = furniture.first_where(one => one.tag == "rect" and is_same(one.area(), own))
  line = (shape else panic("it's drawn")).number("stroke-width")
  for index, mark in furniture {
    if mark.is_arrow() {
      [a, tip, b] = mark.corners() else panic("it's a triangle")
      (x, y) = ((a.0 + b.0) / 2.0, (a.1 + b.1) / 2.0)
      is_ours = svg.is_within(paper.centered(x, y, 0.0, 0.0), own)
        and (tip.0 - x) * dx + (tip.1 - y) * dy > 0.9 * (tip.0 - x).hypot(tip.1 - y)
      is_whole = not furniture[index + 1..].any(other => other.area().meets(mark.area()))
      if is_ours and is_whole { return true }
    } else if mark.tag == "line" {
      thickness = mark.number("stroke-width")
      (width, height) = if dx == 0.0 { (own.width, thickness) } else { (thickness, own.height) }
      x = own.center_x() + dx * (own.width - width) / 2.0
      y = own.center_y() + dy * (own.height - height) / 2.0
      edge = paper.centered(x, y, width, height)
      if is_same(mark.area(), edge)
          and thickness > 1.49 * line
          and is_seen(furniture, index, line) {
        return true
      }
    }
  }

  false
}

fn is_same(one: Area, other: Area) -> Bool {
  is_near(one.left, other.left)
    and is_near(one.top, other.top)
    and is_near(one.width, other.width)
    and is_near(one.height, other.height)
}

// Whether somewhere along a thick edge, more of its thickness is uncovered than a plain line has.
fn is_seen(furniture: [Element], index: Size, line: F64) -> Bool {
  edge = furniture[index].area()
  (length, thickness) = (max(edge.width, edge.height), min(edge.width, edge.height))
  above = furniture[index..].filter(one => one.area().inset(-0.2).meets(edge))
  steps = (4.0 * length / thickness).to_int_clamped(1, 100_000)
  any step in 0..steps {
    along = (F64(step) + 0.5) / F64(steps) * length
    seen = List.filled_by(20, part => (F64(part) + 0.5) / 20.0 * thickness).count(depth => {
      (x, y) = if edge.width > edge.height { (along, depth) } else { (depth, along) }
      svg.topmost(above, edge.left + x, edge.top + y) == 0
    })

    F64(seen) / 20.0 * thickness > 1.25 * line
  }
}

// Whether any mark that can be seen runs into a number. It may touch it, give or take the rounding.
pub fn Crowd.is_marked(self, number: Area) -> Bool {
  area = number.inset(1e-9)
  furniture = svg.furniture_in(@elements).filter(one => one.area().meets(area))
  any index, mark in furniture {
    not mark.is_shape() and not furniture[index + 1..].any(over => {
      over.is_shape() and svg.is_within(area, over.area())
    })
  }
}
