// Tells which pieces overlap, in whole numbers, so that nothing is rounded.
import ./pieces { PlacedPiece }

// How far a piece may have to slide to clear another, in millimeters.
pub type Allowance = Int where 0 <= it <= 1_000_000

// For each piece, whether it overlaps another.
pub fn find(placed: [PlacedPiece], allowance: Allowance) -> List<Bool> {
  outlines = placed.map(one => outline_of(one))
  List.filled_by(outlines.size, at => overlaps_another(outlines, at, allowance))
}

fn overlaps_another(outlines: [Outline], at: Size, allowance: Allowance) -> Bool {
  for other, outline in outlines {
    if other != at and overlap(outlines[at], outline, allowance) { return true }
  }

  false
}

// All that's within `radius` of a box, which reaches this far each way from its center. A rectangle
// has no radius, and a circle's box is a point. These are in half millimeters.
data Outline { x: Int, y: Int, reach_x: Int, reach_y: Int, radius: Int }

fn outline_of(placed: PlacedPiece) -> Outline {
  (x, y) = (2 * placed.pose.x, 2 * placed.pose.y)
  (along_x, along_y) = placed.span()
  match placed.piece.shape {
    :rectangle(_, _) => Outline { x, y, reach_x: along_x, reach_y: along_y, radius: 0 }
    :round(diameter) => Outline { x, y, reach_x: 0, reach_y: 0, radius: diameter }
  }
}

fn overlap(a: Outline, b: Outline, allowance: Allowance) -> Bool {
  // The gaps between the two boxes, which are negative where the boxes reach into each other.
  gap_x = (a.x - b.x).abs() - a.reach_x - b.reach_x
  gap_y = (a.y - b.y).abs() - a.reach_y - b.reach_y
  least_gap = a.radius + b.radius - 2 * allowance

  // The best direction is along x or y, unless the boxes are corner to corner.
  if gap_x >= least_gap or gap_y >= least_gap { return false }
  gap_x <= 0 or gap_y <= 0 or gap_x * gap_x + gap_y * gap_y < least_gap * least_gap
}
