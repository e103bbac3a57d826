// Where a placement puts its symbol. Lengths are whole millimeters, x runs to the right and y runs
// up.

// How many quarter turns, counterclockwise.
pub type Turns = Int where 0 <= it <= 3

// Mirrors a symbol left to right, then turns it about its origin, and then shifts it to (x, y).
pub data Pose { x: Int = 0, y: Int = 0, turns: Turns = 0, is_mirrored: Bool = false }

pub Pose is Ordered

// A Pose for proofs, whose numbers have no limit.
pub spec data Frame { x: Int, y: Int, turns: Int, is_mirrored: Bool }

pub spec data Point { x: Int, y: Int }

pub spec fn Pose.frame(self) -> Frame {
  Frame { x: @x, y: @y, turns: @turns, is_mirrored: @is_mirrored }
}

// Where a point of the symbol ends up. This is what a pose means.
pub spec fn Frame.moved(self, point: Point) -> Point {
  x = if @is_mirrored { -point.x } else { point.x }
  match @turns {
    0 => Point { x: @x + x, y: @y + point.y }
    1 => Point { x: @x - point.y, y: @y + x }
    2 => Point { x: @x - x, y: @y - point.y }
    else => Point { x: @x + point.y, y: @y - x }
  }
}

// The frame of a part that has the frame `inner` within a symbol that has this one.
pub spec fn Frame.around(self, inner: Frame) -> Frame {
  origin = @moved(Point { x: inner.x, y: inner.y })
  Frame {
    x: origin.x,
    y: origin.y,
    turns: (@turns + if @is_mirrored { 4 - inner.turns } else { inner.turns }).floor_mod(4),
    is_mirrored: @is_mirrored != inner.is_mirrored,
  }
}

// Returns the one pose that does what `inner` and then this one do, or none if its position doesn't
// fit in an Int.
pub fn Pose.around(self, inner: Pose) -> Pose? {
  spec exact = @frame().around(inner.frame())
  claim if result is some(pose) { pose.frame() == exact }
  claim (result is not none) == exact.is_in_range()

  // Every point of the part lands where it would by the two steps.
  claim if result is some(pose) {
    every point: Point {
      pose.frame().moved(point) == @frame().moved(inner.frame().moved(point))
    }
  }

  @widened().around(inner.widened()).narrowed()
}

// A pose that's made of nested ones, whose positions may add up to more than an Int holds.
pub data WidePose { x: i128, y: i128, turns: Turns, is_mirrored: Bool }

pub fn Pose.widened(self) -> WidePose {
  WidePose { x: @x, y: @y, turns: @turns, is_mirrored: @is_mirrored }
}

pub fn WidePose.narrowed(self) -> Pose? {
  Pose { x: try Int.of(@x), y: try Int.of(@y), turns: @turns, is_mirrored: @is_mirrored }
}

pub spec fn WidePose.frame(self) -> Frame {
  Frame { x: @x, y: @y, turns: @turns, is_mirrored: @is_mirrored }
}

pub fn WidePose.around(self, inner: WidePose) -> WidePose {
  claim result.frame() == @frame().around(inner.frame())

  across = if @is_mirrored { -inner.x } else { inner.x }
  up = inner.y
  (dx, dy) = match @turns {
    0 => (across, up)
    1 => (-up, across)
    2 => (-across, -up)
    else => (up, -across)
  }

  // A mirror reverses the direction of the turns inside it.
  inner_turns = if @is_mirrored { 4 - inner.turns } else { inner.turns }
  WidePose {
    x: dx + @x,
    y: dy + @y,
    turns: (@turns + inner_turns) % 4,
    is_mirrored: @is_mirrored != inner.is_mirrored,
  }
}

pub spec fn Frame.is_in_range(self) -> Bool {
  Int.min_value() <= @x <= Int.max_value() and Int.min_value() <= @y <= Int.max_value()
}
