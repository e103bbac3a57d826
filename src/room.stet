// All that the list and the drawing show of a plan. Neither sees how its pieces are nested.
import ./overlap { Allowance }
import ./pieces { PlacedPiece }
import ./plan { Plan }
import ./sheet

pub type Room {
  pub readonly pieces: List<PlacedPiece>,   // in the order of their numbers
  pub readonly is_overlapping: List<Bool>,  // for each of those
  pub readonly hidden_line: Text?,
}

pub fn Room.new(floor: Plan, allowance: Allowance) -> Room {
  placed = pieces.numbered(floor)
  Room {
    is_overlapping: overlap.find(placed, allowance),
    pieces: placed,
    hidden_line: sheet.hidden_line(floor),
  }
}

// The list of pieces, as the setup crew reads it.
pub fn Room.list(self) -> Text {
  var rows: List<List<Text>> = [["Piece", "X", "Y", "Faces", "Furniture", "Size"]]
  var overlapping = List<Text>()
  for at, placed in @pieces {
    number = "{at + 1}"
    faces: Text = if placed.facing() is some(facing) { facing.name } else { "-" }
    size = sheet.size_text(placed.piece.shape)
    rows.push([number, "{placed.pose.x}", "{placed.pose.y}", faces, placed.piece.description, size])
    if @is_overlapping[at] { overlapping.push(number) }
  }

  var list = sheet.laid_out(rows, [:right, :right, :right], @hidden_line)
  if not overlapping.is_empty() { list.add("Overlapping pieces: {overlapping.join(", ")}\n") }
  list
}
