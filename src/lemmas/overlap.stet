// Why the gaps between two footprints tell whether any slide clears them.
part of overlap

spec fn is_footprint_of(placed: PlacedPiece, footprint: Footprint) -> Bool {
  footprint.x == 2 * placed.pose.x
    and footprint.y == 2 * placed.pose.y
    and footprint.reach_x == size_along_x(placed)
    and footprint.reach_y == size_along_y(placed)
    and footprint.radius == if placed.piece.shape is :round(diameter) { diameter } else { 0 }
}

spec fn is_under(gap_x: Int, gap_y: Int, least: Int) -> Bool {
  gap_x < least
    and gap_y < least
    and (gap_x <= 0 or gap_y <= 0 or squared(gap_x) + squared(gap_y) < squared(least))
}

spec fn are_too_close(a: Footprint, b: Footprint, allowance: Int) -> Bool {
  is_under(
    (a.x - b.x).abs() - a.reach_x - b.reach_x,
    (a.y - b.y).abs() - a.reach_y - b.reach_y,
    a.radius + b.radius - 2 * allowance,
  )
}

spec fn is_too_close_to_any(footprints: [Footprint], at: Int, allowance: Int) -> Bool {
  0 <= at < footprints.size and any other in 0..footprints.size {
    other != at and are_too_close(footprints[at], footprints[other], allowance)
  }
}

proof fn footprints_tell(placed: [PlacedPiece], footprints: [Footprint], allowance: Int) {
  require allowance >= 0,
    footprints.size == placed.size,
    every i in 0..placed.size { is_footprint_of(placed[i], footprints[i]) }
  claim every at in 0..placed.size {
    overlaps_any(placed, at, allowance) == is_too_close_to_any(footprints, at, allowance)
  } by {
    prove every other in 0..placed.size {
      are_overlapping(placed[at], placed[other], allowance)
        == are_too_close(footprints[at], footprints[other], allowance)
    } by {
      best_slide(placed[at], placed[other], footprints[at], footprints[other], allowance)
    }
  }
}

// One of the two gaps, after a slide.
spec fn gap_after(apart: Int, reach: Int, parts: Int, slide: Int) -> Int {
  (apart * parts + slide).abs() - reach * parts
}

proof fn clear_by_gaps(
  a: PlacedPiece,
  b: PlacedPiece,
  ours: Footprint,
  theirs: Footprint,
  slide: Slide,
) {
  require is_footprint_of(a, ours), is_footprint_of(b, theirs), slide.parts > 0
  claim are_clear(a, b, slide) == not is_under(
    gap_after(ours.x - theirs.x, ours.reach_x + theirs.reach_x, slide.parts, slide.x),
    gap_after(ours.y - theirs.y, ours.reach_y + theirs.reach_y, slide.parts, slide.y),
    (ours.radius + theirs.radius) * slide.parts,
  )

  if ours.radius + theirs.radius > 0 {
    far_by_gaps(
      gap_after(ours.x - theirs.x, ours.reach_x + theirs.reach_x, slide.parts, slide.x),
      gap_after(ours.y - theirs.y, ours.reach_y + theirs.reach_y, slide.parts, slide.y),
      (ours.radius + theirs.radius) * slide.parts,
    )
  }
}

proof fn far_by_gaps(x: Int, y: Int, distance: Int) {
  require distance > 0
  claim is_as_far_as(x, y, distance) == not is_under(x, y, distance)
}

proof fn best_slide(
  a: PlacedPiece,
  b: PlacedPiece,
  ours: Footprint,
  theirs: Footprint,
  allowance: Int,
) {
  require is_footprint_of(a, ours), is_footprint_of(b, theirs), allowance >= 0
  claim are_overlapping(a, b, allowance) == are_too_close(ours, theirs, allowance)

  (x, y) = (ours.x - theirs.x, ours.y - theirs.y)
  (reach_x, reach_y) = (ours.reach_x + theirs.reach_x, ours.reach_y + theirs.reach_y)
  radius = ours.radius + theirs.radius
  if are_too_close(ours, theirs, allowance) {
    prove every slide: Slide {
      if slide.is_at_most(allowance) { not are_clear(a, b, slide) }
    } by {
      clear_by_gaps(a, b, ours, theirs, slide)
      no_way_out(x, y, reach_x, reach_y, radius, 2 * allowance, slide)
    }
  } else {
    outward = way_out(x.abs() - reach_x, y.abs() - reach_y, radius, 2 * allowance)
    slide = Slide {
      x: if x < 0 { -outward.x } else { outward.x },
      y: if y < 0 { -outward.y } else { outward.y },
      parts: outward.parts,
    }

    gap_widens(x, reach_x, slide.parts, outward.x)
    gap_widens(y, reach_y, slide.parts, outward.y)
    prove slide.is_at_most(allowance) and are_clear(a, b, slide)
  }
}

proof fn gap_widens(apart: Int, reach: Int, parts: Int, slide: Int) {
  require parts > 0, slide >= 0
  claim gap_after(apart, reach, parts, if apart < 0 { -slide } else { slide })
    == (apart.abs() - reach) * parts + slide
}

proof fn no_way_out(
  x: Int,
  y: Int,
  reach_x: Int,
  reach_y: Int,
  radius: Int,
  length: Int,
  slide: Slide,
) {
  require length >= 0, radius >= 0, is_under(x.abs() - reach_x, y.abs() - reach_y, radius - length)
  require slide.parts > 0, squared(slide.x) + squared(slide.y) <= squared(length * slide.parts)
  claim is_under(
    gap_after(x, reach_x, slide.parts, slide.x),
    gap_after(y, reach_y, slide.parts, slide.y),
    radius * slide.parts,
  )

  n = slide.parts
  (gap_x, gap_y) = (x.abs() - reach_x, y.abs() - reach_y)
  scaled(gap_x, gap_y, radius - length, n)
  still_under(gap_x * n, gap_y * n, (radius - length) * n, slide.x.abs(), slide.y.abs(), length * n)
  narrower(
    gap_after(x, reach_x, n, slide.x),
    gap_after(y, reach_y, n, slide.y),
    gap_x * n + slide.x.abs(),
    gap_y * n + slide.y.abs(),
    radius * n,
  )
}

proof fn scaled(x: Int, y: Int, least: Int, n: Int) {
  require is_under(x, y, least), n > 0
  claim is_under(x * n, y * n, least * n)
}

proof fn narrower(x: Int, y: Int, wide_x: Int, wide_y: Int, least: Int) {
  require x <= wide_x, y <= wide_y, is_under(wide_x, wide_y, least)
  claim is_under(x, y, least)
}

// A slide of some length widens a gap by no more than that.
proof fn still_under(x: Int, y: Int, least: Int, dx: Int, dy: Int, length: Int) {
  require is_under(x, y, least),
    dx >= 0,
    dy >= 0,
    length >= 0,
    squared(dx) + squared(dy) <= squared(length)
  claim is_under(x + dx, y + dy, least + length)

  prove dx <= length and dy <= length

  if x + dx > 0 and y + dy > 0 {
    if least > 0 {
      (px, py) = (max(x, 0), max(y, 0))
      dot_product(px, py, least, dx, dy, length)
    } else {
      from_inside(x + dx, y + dy, -least, least + length)
    }
  }
}

proof fn from_inside(x: Int, y: Int, depth: Int, radius: Int) {
  require x > 0, y > 0, depth >= 0, radius > 0
  claim if squared(x) + squared(y) >= squared(radius) {
    squared(x + depth) + squared(y + depth) >= squared(radius + depth)
  }
}

proof fn dot_product(x: Int, y: Int, size: Int, dx: Int, dy: Int, length: Int) {
  require size >= 0, squared(x) + squared(y) <= squared(size)
  require length >= 0, squared(dx) + squared(dy) <= squared(length)
  claim x * dx + y * dy <= size * length

  prove squared(x * dx + y * dy) + squared(x * dy - y * dx)
    == (squared(x) + squared(y)) * (squared(dx) + squared(dy))

  product_grows(squared(x) + squared(y), squared(dx) + squared(dy), squared(size), squared(length))
  root_grows(x * dx + y * dy, size * length)
}

proof fn product_grows(a: Int, b: Int, larger_a: Int, larger_b: Int) {
  require 0 <= a <= larger_a, 0 <= b <= larger_b
  claim a * b <= larger_a * larger_b
}

proof fn root_grows(a: Int, b: Int) {
  require b >= 0
  claim if squared(a) <= squared(b) { a <= b }
  claim squared(a) >= 0
}

// A slide of at most `length` that widens the gaps to `radius`.
spec fn way_out(x: Int, y: Int, radius: Int, length: Int) -> Slide {
  opaque

  claim if length >= 0 and not is_under(x, y, radius - length) {
    is_way_out(x, y, radius, length, result)
  }

  least = radius - length
  if x >= least { return Slide { x: length, y: 0, parts: 1 } }
  if y >= least { return Slide { x: 0, y: length, parts: 1 } }
  distance = squared(x) + squared(y)
  if distance == squared(least) { return Slide { x: x * length, y: y * length, parts: least } }

  // The distance may be irrational. There's some slack then, so a close enough fraction will do.
  fineness = (2 * least + 1) * radius
  parts = root(distance * squared(fineness)) + 1
  if length >= 0 and not is_under(x, y, least) {
    proof close_enough(x, y, least, length, fineness, parts)
  }

  Slide { x: x * length * fineness, y: y * length * fineness, parts }
}

spec fn is_way_out(x: Int, y: Int, radius: Int, length: Int, slide: Slide) -> Bool {
  slide.parts > 0
    and slide.x >= 0
    and slide.y >= 0
    and squared(slide.x) + squared(slide.y) <= squared(length * slide.parts)
    and not is_under(x * slide.parts + slide.x, y * slide.parts + slide.y, radius * slide.parts)
}

spec fn root(n: Int) -> Int {
  claim result >= 0
  claim if n >= 0 { squared(result) <= n < squared(result + 1) }

  if n <= 0 { return 0 }
  lower = root(n - 1)
  if squared(lower + 1) <= n { lower + 1 } else { lower }
}

proof fn close_enough(x: Int, y: Int, least: Int, length: Int, fineness: Int, parts: Int) {
  require x > 0, y > 0, least > 0, length >= 0, squared(x) + squared(y) > squared(least)
  require fineness == (2 * least + 1) * (least + length), parts > 0
  require squared(parts - 1) <= (squared(x) + squared(y)) * squared(fineness) < squared(parts)
  claim is_way_out(x, y, least + length, length, Slide {
    x: x * length * fineness,
    y: y * length * fineness,
    parts,
  })

  (distance, radius) = (squared(x) + squared(y), least + length)
  stretch = parts + length * fineness
  product_grows(distance * squared(fineness), squared(length), squared(parts), squared(length))

  product_grows(squared(least) + 1, squared(fineness), distance, squared(fineness))
  root_grows(parts, least * fineness + radius)

  // The distance is at least (parts - 1) / fineness.
  product_grows(fineness, length, parts, radius)

  // Even that much stretches to the radius.
  prove radius * parts * fineness <= (parts - 1) * stretch

  product_grows(
    radius * parts * fineness,
    radius * parts * fineness,
    (parts - 1) * stretch,
    (parts - 1) * stretch,
  )
  product_grows(
    squared(parts - 1),
    squared(stretch),
    distance * squared(fineness),
    squared(stretch),
  )
  cancel(squared(radius * parts), distance * squared(stretch), squared(fineness))
}

proof fn cancel(a: Int, b: Int, factor: Int) {
  require factor > 0, a * factor <= b * factor
  claim a <= b
}
