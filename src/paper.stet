// The printed page. Lengths here are millimeters of paper, from its top left corner.
import ./pieces { PlacedPiece }

// The part of a landscape A4 page that a printer can reach.
pub const printable = Area { left: 0.0, top: 0.0, width: 297.0, height: 210.0 }.inset(8.0)

pub data Area { left: F64, top: F64, width: F64, height: F64 }

pub fn Area.right(self) -> F64 { @left + @width }
pub fn Area.bottom(self) -> F64 { @top + @height }
pub fn Area.center_x(self) -> F64 { @left + @width / 2.0 }
pub fn Area.center_y(self) -> F64 { @top + @height / 2.0 }
pub fn Area.shorter_side(self) -> F64 { min(@width, @height) }
pub fn Area.longer_side(self) -> F64 { max(@width, @height) }

pub fn centered(x: F64, y: F64, width: F64, height: F64) -> Area {
  Area { left: x - width / 2.0, top: y - height / 2.0, width, height }
}

pub fn Area.inset(self, margin: F64) -> Area {
  centered(@center_x(), @center_y(), @width - 2.0 * margin, @height - 2.0 * margin)
}

pub fn Area.moved(self, across: F64, down: F64) -> Area {
  Area { ..self, left: @left + across, top: @top + down }
}

pub fn Area.meets(self, other: Area) -> Bool {
  @left < other.right()
    and other.left < @right()
    and @top < other.bottom()
    and other.top < @bottom()
}

pub fn Area.holds(self, other: Area) -> Bool {
  @left <= other.left
    and other.right() <= @right()
    and @top <= other.top
    and other.bottom() <= @bottom()
}

fn between(left: F64, top: F64, right: F64, bottom: F64) -> Area {
  Area { left, top, width: right - left, height: bottom - top }
}

// The part that's in both. If they don't meet, its width or height is 0 or less.
pub fn Area.common(self, other: Area) -> Area {
  (left, top) = (max(@left, other.left), max(@top, other.top))
  between(left, top, min(@right(), other.right()), min(@bottom(), other.bottom()))
}

// The smallest area that holds both.
pub fn Area.joined(self, other: Area) -> Area {
  (left, top) = (min(@left, other.left), min(@top, other.top))
  between(left, top, max(@right(), other.right()), max(@bottom(), other.bottom()))
}

// What's above, below, left and right of a hole that meets it. Some of those may be empty.
pub fn Area.without(self, hole: Area) -> [Area; 4] {
  cut = @common(hole)
  [
    between(@left, @top, @right(), cut.top),
    between(@left, cut.bottom(), @right(), @bottom()),
    between(@left, cut.top, cut.left, cut.bottom()),
    between(cut.right(), cut.top, @right(), cut.bottom()),
  ]
}

// A length as SVG has it. It takes this many places to keep the numbers and arrows apart on pieces
// of 1 mm in the largest room.
pub fn mm(length: F64) -> Text { length.to_fixed(9).without_trailing_zeros() }

// Shows the floor in a frame. `scale` is the paper that 1 mm of floor takes, and the point (x, y)
// of the floor is at the frame's center.
pub data View { frame: Area, scale: F64, x: F64, y: F64 }

// The space that's left between the furniture and the frame.
const padding = 2.0

// The largest view that shows all of these.
pub fn View.fitting(placed: [PlacedPiece], frame: Area) -> View {
  require not placed.is_empty()

  var low_x = F64.infinity(), low_y = F64.infinity(), high_x = -low_x, high_y = -low_y
  for one in placed {
    (along_x, along_y) = one.span()
    low_x = min(low_x, F64(one.pose.x) - F64(along_x) / 2.0)
    high_x = max(high_x, F64(one.pose.x) + F64(along_x) / 2.0)
    low_y = min(low_y, F64(one.pose.y) - F64(along_y) / 2.0)
    high_y = max(high_y, F64(one.pose.y) + F64(along_y) / 2.0)
  }

  space = frame.inset(padding)
  View {
    frame,
    scale: min(space.width / (high_x - low_x), space.height / (high_y - low_y)),
    x: (low_x + high_x) / 2.0,
    y: (low_y + high_y) / 2.0,
  }
}

pub fn View.across(self, x: F64) -> F64 { @frame.center_x() + (x - @x) * @scale }
pub fn View.down(self, y: F64) -> F64 { @frame.center_y() - (y - @y) * @scale }

// The smallest area that holds the piece.
pub fn View.area_of(self, placed: PlacedPiece) -> Area {
  (along_x, along_y) = placed.span()
  (x, y) = (@across(F64(placed.pose.x)), @down(F64(placed.pose.y)))
  centered(x, y, F64(along_x) * @scale, F64(along_y) * @scale)
}
