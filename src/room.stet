// All that the list and the drawing show of a plan. Neither sees how its pieces are nested.
import ./drawing
import ./explode
import ./overlap { Allowance }
import ./pieces { PlacedPiece }
import ./plan { Plan }
import ./sheet

pub type Room {
  pub readonly pieces: List<PlacedPiece>,   // in the order of their numbers
  pub readonly is_overlapping: List<Bool>,  // for each of those
  pub readonly hidden_line: Text?,
}

pub fn Room.new(floor: Plan, allowance: Allowance) -> Room {
  claim if succeeds {
    pieces.are_all_of(floor, result.pieces) and pieces.are_in_order(result.pieces)
  }

  claim if succeeds {
    result.is_overlapping.size == result.pieces.size
      and every at, is_reported in result.is_overlapping {
        is_reported == overlap.overlaps_any(result.pieces, at, allowance)
      }
  }

  placed = pieces.numbered(floor)
  Room {
    is_overlapping: overlap.find(placed, allowance),
    pieces: placed,
    hidden_line: sheet.hidden_line(floor),
  }
}

// The list of pieces, as the setup crew reads it.
pub fn Room.list(self) -> Text {
  var rows: List<List<Text>> = [["Piece", "X", "Y", "Faces", "Furniture", "Size"]]
  var overlapping = List<Text>()
  for at, placed in @pieces {
    number = "{at + 1}"
    faces: Text = if placed.facing() is some(facing) { facing.name } else { "-" }
    size = sheet.size_text(placed.piece.shape)
    rows.push([number, "{placed.pose.x}", "{placed.pose.y}", faces, placed.piece.description, size])
    if @is_overlapping[at] { overlapping.push(number) }
  }

  var list = sheet.laid_out(rows, [:right, :right, :right], @hidden_line)
  if not overlapping.is_empty() { list.add("Overlapping pieces: {overlapping.join(", ")}\n") }
  list
}

// Breaking up a placement changes neither the list nor the drawing.
pub proof fn outlasts_breaking_up(floor: Plan, number: Int, allowance: Allowance) {
  claim if explode.explode(floor, number) returns exploded
      and Room(floor, allowance) returns before
      and Room(exploded, allowance) returns after {
    after.list() == before.list() and drawing.encode(after) == drawing.encode(before)
  }

  if explode.explode(floor, number) returns exploded
      and Room(floor, allowance) returns before
      and Room(exploded, allowance) returns after {
    pieces.nesting_is_ignored(floor, exploded, before.pieces, after.pieces)
  }
}
