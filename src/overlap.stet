// Tells which pieces overlap, in whole numbers, so that nothing is rounded.
part lemmas/overlap

import ./pieces { PlacedPiece }

// How far a piece may have to slide to clear another, in millimeters.
pub type Allowance = Int where 0 <= it <= 1_000_000

// A move by x / parts and y / parts half millimeters, so it can be as fine as any fraction.
pub spec data Slide { x: Int, y: Int, parts: Int }

pub spec fn Slide.is_at_most(self, millimeters: Int) -> Bool {
  @parts > 0 and squared(@x) + squared(@y) <= squared(2 * millimeters * @parts)
}

pub spec fn squared(n: Int) -> Int { n * n }

// Whether, once `a` has made the slide, the two at most touch.
pub spec fn are_clear(a: PlacedPiece, b: PlacedPiece, slide: Slide) -> Bool {
  n = slide.parts
  x = (2 * (a.pose.x - b.pose.x) * n + slide.x).abs()
  y = (2 * (a.pose.y - b.pose.y) * n + slide.y).abs()
  match (a.piece.shape, b.piece.shape) {
    (:round(one), :round(other)) => squared(x) + squared(y) >= squared((one + other) * n)
    (:round(diameter), _) =>
      is_as_far_as(x - size_along_x(b) * n, y - size_along_y(b) * n, diameter * n)
    (_, :round(diameter)) =>
      is_as_far_as(x - size_along_x(a) * n, y - size_along_y(a) * n, diameter * n)
    else =>
      x >= (size_along_x(a) + size_along_x(b)) * n or y >= (size_along_y(a) + size_along_y(b)) * n
  }
}

// Whether a point that's this far past a rectangle's edges is at least `distance` from all of it.
pub spec fn is_as_far_as(past_x: Int, past_y: Int, distance: Int) -> Bool {
  squared(max(past_x, 0)) + squared(max(past_y, 0)) >= squared(distance)
}

pub spec fn size_along_x(placed: PlacedPiece) -> Int {
  :rectangle(width, depth) = placed.piece.shape else return 0
  if placed.pose.turns is 0 | 2 { width } else { depth }
}

pub spec fn size_along_y(placed: PlacedPiece) -> Int {
  :rectangle(width, depth) = placed.piece.shape else return 0
  if placed.pose.turns is 0 | 2 { depth } else { width }
}

// This is what it means to overlap: no slide within the allowance, in any direction, is enough.
pub spec fn are_overlapping(a: PlacedPiece, b: PlacedPiece, allowance: Int) -> Bool {
  opaque
  not any slide: Slide { slide.is_at_most(allowance) and are_clear(a, b, slide) }
}

pub spec fn overlaps_any(placed: [PlacedPiece], at: Int, allowance: Int) -> Bool {
  0 <= at < placed.size and any other in 0..placed.size {
    other != at and are_overlapping(placed[at], placed[other], allowance)
  }
}

// For each piece, whether it overlaps another.
pub fn find(placed: [PlacedPiece], allowance: Allowance) -> List<Bool> {
  claim result.size == placed.size
  claim every at in 0..placed.size { result[at] == overlaps_any(placed, at, allowance) }

  footprints = placed.map(one => footprint_of(one))
  proof footprints_tell(placed, footprints, allowance)
  List.filled_by(footprints.size, at => overlaps_another(footprints, at, allowance))
}

fn overlaps_another(footprints: [Footprint], at: Size, allowance: Allowance) -> Bool {
  proved require at < footprints.size
  claim result == is_too_close_to_any(footprints, at, allowance)

  for other, footprint in footprints {
    if other != at and overlap(footprints[at], footprint, allowance) { return true }
  }

  false
}

// All that's within `radius` of a box, which reaches this far each way from its center. A rectangle
// has no radius, and a circle's box is a point. These are in half millimeters.
data Footprint { x: Int, y: Int, reach_x: Int, reach_y: Int, radius: Int }

fn footprint_of(placed: PlacedPiece) -> Footprint {
  claim is_footprint_of(placed, result)

  (x, y) = (2 * placed.pose.x, 2 * placed.pose.y)
  (along_x, along_y) = placed.span()
  match placed.piece.shape {
    :rectangle(_, _) => Footprint { x, y, reach_x: along_x, reach_y: along_y, radius: 0 }
    :round(diameter) => Footprint { x, y, reach_x: 0, reach_y: 0, radius: diameter }
  }
}

fn overlap(a: Footprint, b: Footprint, allowance: Allowance) -> Bool {
  claim result == are_too_close(a, b, allowance)

  // The gaps between the two boxes, which are negative where the boxes reach into each other.
  gap_x = (a.x - b.x).abs() - a.reach_x - b.reach_x
  gap_y = (a.y - b.y).abs() - a.reach_y - b.reach_y
  least_gap = a.radius + b.radius - 2 * allowance

  // The best direction is along x or y, unless the boxes are corner to corner.
  if gap_x >= least_gap or gap_y >= least_gap { return false }
  gap_x <= 0 or gap_y <= 0 or gap_x * gap_x + gap_y * gap_y < least_gap * least_gap
}
