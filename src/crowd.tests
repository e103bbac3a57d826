// Generated rooms whose pieces are crowded around one spot, as their drawings show them.
import random
import ./drawing
import ./paper { Area }
import ./pieces { PlacedPiece }
import ./room { Room }
import ./source
import ./svg { Element }

const sizes: List<Text> = [
  "450x450", "400x400", "440x460", "300x300", "900x450", "2400x750", "round 450", "round 400",
  "round 1800", "3000x50", "50x3000", "9000x30", "3000x1", "1x3000", "50x50", "2x3", "1x1",
]

const offsets = [0, 0, 0, 1, 10, 25, 100, 225, 450, 900]

// How far out the pegs that set the scale are. They are always clear of the crowd.
const reaches = [2500, 5000, 13_000, 13_000, 30_000, 100_000, 990_000]

// `areas` has where each of the room's pieces is on the page.
pub data Crowd { room: Room, areas: List<Area>, elements: List<Element> }

// The room has no heap. Its numbers have up to three digits, and it may have any scale.
pub fn drawn(seed: Int) -> Crowd {
  var rng = random.new(seed)
  reach = reaches[rng.below(reaches.size)]
  var text = "furniture peg round 1 Peg\nplace peg at {reach},{reach / 2}\n"
  for at in 0..[1, 9, 99][rng.below(3)] {
    text.add("place peg at {-reach - 2 * at},{-reach / 2}\n")
  }

  kinds = List.filled_by(3, _ => sizes[rng.below(sizes.size)])
  var crowded = List<PlacedPiece>()
  for at in 0..2 + rng.below(14) {
    [x, y] = List.filled_by(2, _ => offsets[rng.below(offsets.size)] * (2 * rng.below(2) - 1))
      else panic("there are two")
    lines = "furniture f{at} {kinds[rng.below(3)]} Piece\n"
      + "place f{at} at {x},{y} turn {90 * rng.below(4)}\n"
    more = crowded + pieces.numbered(source.parse(lines))
    if has_heap(more) { continue }
    crowded = more
    text.add(lines)
  }

  room = Room(source.parse(text), [0, 1_000_000][rng.below(2)])
  elements = svg.elements(drawing.encode(room))
  Crowd { areas: areas_of(room.pieces, elements), room, elements }
}

// In millimeters of floor, with y down.
fn box_around(placed: PlacedPiece) -> Area {
  (width, height) = placed.span()
  paper.centered(F64(placed.pose.x), -F64(placed.pose.y), F64(width), F64(height))
}

// Whether the boxes around more than four of them cover one spot. If any spot has that many, so
// does one that's just inside the left edge of a box and the top edge of another.
fn has_heap(placed: [PlacedPiece]) -> Bool {
  boxes = placed.map(one => box_around(one))
  boxes.any(one => boxes.any(other => {
    spot = Area { left: one.left, top: other.top, width: 0.1, height: 0.1 }
    boxes.count(box => box.meets(spot)) > 4
  }))
}

fn areas_of(placed: [PlacedPiece], elements: [Element]) -> List<Area> {
  boxes = placed.map(one => box_around(one))
  floor = svg.bounds(boxes)
  page = svg.bounds(elements.filter(one => one.is_shape()).map(shape => shape.area()))
  scale = page.width / floor.width
  boxes.map(box => Area {
    left: page.left + (box.left - floor.left) * scale,
    top: page.top + (box.top - floor.top) * scale,
    width: box.width * scale,
    height: box.height * scale,
  })
}

// How far an area is from piece `at`, on the page.
pub fn Crowd.distance(self, at: Size, area: Area) -> F64 {
  own = @areas[at]
  radius = if @room.pieces[at].piece.shape is :round(_) { own.width / 2.0 } else { 0.0 }
  box = own.inset(radius)
  across = max(box.left - area.right(), area.left - box.right())
  down = max(box.top - area.bottom(), area.top - box.bottom())
  max(max(across, 0.0).hypot(max(down, 0.0)) - radius, 0.0)
}
