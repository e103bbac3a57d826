// Finds where each counted piece of furniture stands, and puts the pieces in the order of their
// numbers.
import ./geometry { Pose, Turns, WidePose }
import ./plan { Piece, Placement, Plan }
import ./sheet

const max_pieces = 10_000
const max_reach = 1_000_000  // How far from 0,0 a piece may extend, along x or y.

pub type Refusal = too_many | too_far

pub Refusal is Shown {
  fn text(self) -> Text {
    match self {
      :too_many => "it has more than {max_pieces} pieces, which is too many to draw"
      :too_far =>
        "a piece reaches more than {max_reach} mm from 0,0 along x or y, which is too far to draw"
    }
  }
}

// One piece on the floor. Its center is at the pose's position.
pub data PlacedPiece { piece: Piece, pose: Pose }

// In the order in which pieces at one position are numbered.
pub type Facing = up | left | down | right

// A mirror comes before the turn, while the piece still faces up, so only the turn matters.
pub fn PlacedPiece.facing(self) -> Facing? {
  if @piece.shape is :round(_) { none } else { Facing.all[@pose.turns] }
}

// Its size along x and along y, as it stands.
pub fn PlacedPiece.span(self) -> (Int, Int) {
  match @piece.shape {
    :rectangle(width, depth) => if @pose.turns % 2 == 0 { (width, depth) } else { (depth, width) }
    :round(diameter) => (diameter, diameter)
  }
}

fn PlacedPiece.is_in_reach(self) -> Bool {
  (along_x, along_y) = @span()
  2 * i128(@pose.x).abs() + along_x <= 2 * max_reach
    and 2 * i128(@pose.y).abs() + along_y <= 2 * max_reach
}

// The mirror can't be seen. It's here so that no order is left to how the pieces were nested.
fn PlacedPiece.order(self) -> ((Text, Text, (Int, Int)), i128, Int, Turns, Bool) {
  (sheet.row_order(@piece), -i128(@pose.y), @pose.x, @pose.turns, @pose.is_mirrored)
}

// A piece's number is its position in the result, counting from 1.
pub fn numbered(floor: Plan) -> List<PlacedPiece> {
  found = first_pieces(floor, max_pieces + 1)
  if found.size > max_pieces { fail Refusal.too_many }

  var pieces = List<PlacedPiece>()
  for (piece, pose) in found {
    placed = PlacedPiece { piece, pose: pose.narrowed() else fail Refusal.too_far }
    if not placed.is_in_reach() { fail Refusal.too_far }
    pieces.push(placed)
  }

  pieces.sorted_by(placed => placed.order())
}

// A visible placement of a piece, or of a group that has two or more of these.
data Branch { symbol: Size, pose: WidePose }

fn Branch.within(self, outer: WidePose) -> Branch {
  Branch { symbol: @symbol, pose: outer.around(@pose) }
}

// Returns the visible pieces, or `most` of them if there are more. The work grows with that number
// and with the size of the file, however often a symbol is placed.
fn first_pieces(floor: Plan, most: Size) -> List<(Piece, WidePose)> {
  var branches_of = List<List<Branch>>()
  for symbol in floor.symbols {
    branches_of.push(branches(floor, branches_of, symbol.body.parts()))
  }

  var found = List<(Piece, WidePose)>(), waiting = branches(floor, branches_of, floor.placements)
  while found.size < most {
    next = waiting.pop() else break
    match floor.symbols[next.symbol].body {
      :furniture(piece) => found.push((piece, next.pose))
      :group(_) => for branch in branches_of[next.symbol] { waiting.push(branch.within(next.pose)) }
    }
  }

  found
}

// Leaves out what's hidden or holds nothing, and goes straight through a group that holds just one
// thing. Otherwise a few pieces could lie behind billions of empty groups, or a long chain each.
fn branches(floor: Plan, branches_of: [List<Branch>], placements: [Placement]) -> List<Branch> {
  var kept = List<Branch>()
  for placement in placements {
    if placement.layers.any(layer => floor.layers.get(layer) == :hidden) { continue }
    pose = placement.pose.widened()
    inside = branches_of[placement.symbol]
    if floor.symbols[placement.symbol].body is :furniture(_) or inside.size > 1 {
      kept.push(Branch { symbol: placement.symbol, pose })
    } else if inside is [only] {
      kept.push(only.within(pose))
    }
  }

  kept
}
