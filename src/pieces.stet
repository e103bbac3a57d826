// Finds where each counted piece of furniture stands, and puts the pieces in the order of their
// numbers.
part lemmas/pieces

import ./geometry { Frame, Point, Pose, Turns, WidePose }
import ./layout { Search, found_among, found_in, found_on_floor, origin }
import ./plan { Piece, Placement, Plan, Shape }
import ./sheet

const max_pieces = 10_000
const max_reach = 1_000_000  // How far from 0,0 a piece may extend, along x or y.

pub type Refusal = too_many | too_far

pub Refusal is Shown {
  fn text(self) -> Text {
    match self {
      :too_many => "it has more than {max_pieces} pieces, which is too many to draw"
      :too_far =>
        "a piece reaches more than {max_reach} mm from 0,0 along x or y, which is too far to draw"
    }
  }
}

// One piece on the floor. Its center is at the pose's position.
pub data PlacedPiece { piece: Piece, pose: Pose }

// In the order in which pieces at one position are numbered.
pub type Facing = up | left | down | right

// A mirror comes before the turn, while the piece still faces up, so only the turn matters.
pub fn PlacedPiece.facing(self) -> Facing? {
  if @piece.shape is :round(_) { none } else { Facing.all[@pose.turns] }
}

// Its size along x and along y, as it stands.
pub fn PlacedPiece.span(self) -> (Int, Int) {
  match @piece.shape {
    :rectangle(width, depth) => if @pose.turns % 2 == 0 { (width, depth) } else { (depth, width) }
    :round(diameter) => (diameter, diameter)
  }
}

// Whether the opposite corners of a box around the shape are in reach. They're in half millimeters.
spec fn reaches_no_further(shape: Shape, frame: Frame) -> Bool {
  (width, depth) = match shape {
    :rectangle(across, along) => (across, along)
    :round(diameter) => (diameter, diameter)
  }

  doubled = Frame { ..frame, x: 2 * frame.x, y: 2 * frame.y }
  one = doubled.moved(Point { x: width, y: depth })
  other = doubled.moved(Point { x: -width, y: -depth })
  max(max(one.x.abs(), one.y.abs()), max(other.x.abs(), other.y.abs())) <= 2 * 1_000_000
}

fn PlacedPiece.is_in_reach(self) -> Bool {
  claim result == reaches_no_further(@piece.shape, @pose.frame())

  (along_x, along_y) = @span()
  2 * i128(@pose.x).abs() + along_x <= 2 * max_reach
    and 2 * i128(@pose.y).abs() + along_y <= 2 * max_reach
}

// The mirror can't be seen. It's here so that no order is left to how the pieces were nested.
fn PlacedPiece.order(self) -> ((Text, Text, (Int, Int)), i128, Int, Turns, Bool) {
  (sheet.row_order(@piece), -i128(@pose.y), @pose.x, @pose.turns, @pose.is_mirrored)
}

// A piece's number is its position in the result, counting from 1.
pub fn numbered(floor: Plan) -> List<PlacedPiece> {
  claim if succeeds { are_all_of(floor, result) and are_in_order(result) }

  // It's refused just if there are too many pieces on the floor, or one of them is too far out.
  claim if succeeds {
    result.size <= 10_000
      and every placed in result { reaches_no_further(placed.piece.shape, placed.pose.frame()) }
  }

  claim if fails Refusal.too_many {
    any crowd: List<(Piece, WidePose)> { crowd.size > 10_000 and are_on(floor, crowd) }
  }

  claim if fails Refusal.too_far {
    any search: Search {
      search.has_settings_of(floor)
        and found_on_floor(floor, search) > 0
        and search.spot is some(frame)
        and not reaches_no_further(search.piece.shape, frame)
    }
  }

  found = first_pieces(floor, max_pieces + 1)
  if found.size > max_pieces { fail Refusal.too_many }

  var pieces = List<PlacedPiece>()
  for at, (piece, pose) in found {
    invariant pieces.size == at
      and every placed in pieces { reaches_no_further(placed.piece.shape, placed.pose.frame()) }
    invariant every search: Search {
      pieces.count(placed => search.finds(placed.piece, placed.pose.frame()))
        == finds_among(found[..at], search)
    }

    spec here = Search { piece, layers: SpecMap.of(floor.layers), spot: pose.frame() }
    prove finds_among(found, here) > 0 and found_on_floor(floor, here) > 0
    placed = PlacedPiece { piece, pose: pose.narrowed() else fail Refusal.too_far }
    if not placed.is_in_reach() { fail Refusal.too_far }
    pieces.push(placed)
  }

  pieces.sorted_by(placed => placed.order())
}

spec fn is_numbered_before(a: PlacedPiece, b: PlacedPiece) -> Bool {
  if a.piece != b.piece { return sheet.row_order(a.piece) < sheet.row_order(b.piece) }
  if a.pose.y != b.pose.y { return a.pose.y > b.pose.y }
  if a.pose.x != b.pose.x { return a.pose.x < b.pose.x }
  if a.pose.turns != b.pose.turns { return a.pose.turns < b.pose.turns }
  b.pose.is_mirrored or not a.pose.is_mirrored
}

// Each of these stands on the floor, at least as often as it's listed.
spec fn are_on(floor: Plan, found: [(Piece, WidePose)]) -> Bool {
  every search: Search {
    if search.has_settings_of(floor) { finds_among(found, search) <= found_on_floor(floor, search) }
  }
}

spec fn finds_among(found: [(Piece, WidePose)], search: Search) -> Int {
  found.count(one => search.finds(one.0, one.1.frame()))
}

// The numbers depend only on what stands where, and not on how it's nested.
pub proof fn nesting_is_ignored(
  floor: Plan,
  other: Plan,
  ours: [PlacedPiece],
  theirs: [PlacedPiece],
) {
  require identical(floor.layers, other.layers)
  require every search: Search {
    found_on_floor(floor, search) == found_on_floor(other, search)
  }

  require are_all_of(floor, ours),
    are_all_of(other, theirs),
    are_in_order(ours),
    are_in_order(theirs)
  claim ours == theirs

  prove every placed: PlacedPiece { ours.count_of(placed) == theirs.count_of(placed) } by {
    search = Search {
      piece: placed.piece,
      layers: SpecMap.of(floor.layers),
      spot: placed.pose.frame(),
    }

    // Our list has it as often as that search finds it.
    prove ours.count_of(placed) == ours.count(one => search.finds(one.piece, one.pose.frame()))

    // So does theirs.
    prove theirs.count_of(placed) == theirs.count(one => search.finds(one.piece, one.pose.frame()))
  }

  permutation_sorted(ours, theirs, (a, b) => not is_numbered_before(b, a))
}

// At every spot, and in all, there are just as many of each piece as stand on the floor.
pub spec fn are_all_of(floor: Plan, pieces: [PlacedPiece]) -> Bool {
  every search: Search {
    if search.has_settings_of(floor) {
      pieces.count(placed => search.finds(placed.piece, placed.pose.frame()))
        == found_on_floor(floor, search)
    }
  }
}

pub spec fn are_in_order(pieces: [PlacedPiece]) -> Bool {
  every i in 0..pieces.size {
    every j in 0..i { is_numbered_before(pieces[j], pieces[i]) }
  }
}

// A visible placement of a piece, or of a group that has two or more of these.
data Branch { symbol: Size, pose: WidePose }

// The branches of the group that this leads to, as they'd be placed beside it.
fn Branch.opened(self, branches_of: [List<Branch>]) -> List<Branch> {
  claim are_within(branches_of[@symbol], @pose, result)

  branches_of[@symbol].map(inner => Branch { symbol: inner.symbol, pose: @pose.around(inner.pose) })
}

// Returns the visible pieces, or `most` of them if there are more. The work grows with that number
// and with the size of the file, however often a symbol is placed.
fn first_pieces(floor: Plan, most: Size) -> List<(Piece, WidePose)> {
  claim result.size <= most and are_on(floor, result)
  claim every search: Search {
    if result.size < most and search.has_settings_of(floor) {
      finds_among(result, search) == found_on_floor(floor, search)
    }
  }

  var branches_of = List<List<Branch>>()
  for id, symbol in floor.symbols {
    // The branches of each symbol so far hold what its parts do.
    invariant branches_of.size == id and are_branches_of(floor, branches_of)

    branches_of.push(branches(floor, branches_of, symbol.body.parts()))
  }

  var found = List<(Piece, WidePose)>(), waiting = branches(floor, branches_of, floor.placements)
  while found.size < most {
    invariant every search: Search {
      if search.has_settings_of(floor) {
        finds_among(found, search) + found_along(floor, waiting, origin(), search)
          == found_on_floor(floor, search)
      }
    }

    next = waiting.pop() else break
    match floor.symbols[next.symbol].body {
      :furniture(piece) => found.push((piece, next.pose))
      :group(_) => {
        inside = next.opened(branches_of)
        proof open_branch(floor, branches_of, next, inside)
        waiting.append(inside)
      }
    }
  }

  found
}

// Leaves out what's hidden or holds nothing, and goes straight through a group that holds just one
// thing. Otherwise a few pieces could lie behind billions of empty groups, or a long chain each.
fn branches(floor: Plan, branches_of: [List<Branch>], placements: [Placement]) -> List<Branch> {
  proved require are_branches_of(floor, branches_of), plan.only_places(placements, branches_of.size)
  claim stand_for(floor, result, placements)

  var kept = List<Branch>()
  for at, placement in placements {
    invariant stand_for(floor, kept, placements[..at])

    if floor.hides(placement) { continue }
    whole = Branch { symbol: placement.symbol, pose: placement.pose.widened() }
    if floor.symbols[whole.symbol].body is :group(_) and branches_of[whole.symbol].size <= 1 {
      inside = whole.opened(branches_of)
      proof open_branch(floor, branches_of, whole, inside)
      kept.append(inside)
    } else {
      kept.push(whole)
    }
  }

  kept
}
