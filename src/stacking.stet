// Finds the figures that are near one another, and tells which are in a heap.
import ./figures { Figure, Outline }
import ./paper { Area }

const most_on_one_spot = 4  // More pieces than this are a heap.

pub type Stack {
  pub readonly figures: List<Figure>,  // from the bottom up

  // A compact copy for searches. Going through the figures makes a large drawing up to 30% slower.
  outlines: List<Outline>,
}

pub fn Stack.new(take from_the_bottom: List<Figure>) -> Stack {
  Stack { outlines: from_the_bottom.map(figure => figure.outline), figures: from_the_bottom }
}

pub fn Stack.outline(self, at: Size) -> Outline { @outlines[at] }

// Other figures that are near one, as positions in the stack.
pub data Neighbors { beneath: List<Size>, above: List<Size> }

pub fn Neighbors.all(self) -> List<Size> { @beneath + @above }

// The figures, other than the one at `at`, whose boxes meet `reach`.
pub fn Stack.neighbors(self, at: Size, reach: Area) -> Neighbors {
  Neighbors { beneath: @meeting(0, at, reach), above: @meeting(at + 1, @outlines.size, reach) }
}

fn Stack.meeting(self, start: Size, end: Size, reach: Area) -> List<Size> {
  var found = List<Size>()
  for at, outline in @outlines[start..end] {
    if outline.area.meets(reach) { found.push(start + at) }
  }

  found
}

// Whether any of those neighbors passes the test. It stops at the first, as there may be thousands.
pub fn Stack.any_neighbor(self, at: Size, reach: Area, passes: fn(Size) -> Bool) -> Bool {
  @any_meeting(at + 1, @outlines.size, reach, passes) or @any_meeting(0, at, reach, passes)
}

fn Stack.any_meeting(self, start: Size, end: Size, reach: Area, passes: fn(Size) -> Bool) -> Bool {
  // One loop with both tests in it makes some large drawings 20% slower.
  var from = start
  while @outlines[from..end].find_where(outline => outline.area.meets(reach)) is some(found) {
    if passes(from + found) { return true }
    from += found + 1
  }

  false
}

// Whether a figure's center is in a heap. Pieces that only touch there don't make one. `near` has
// to include all the figures that meet it.
pub fn Stack.is_in_heap(self, at: Size, near: Neighbors) -> Bool {
  own = @outlines[at].area
  spot = paper.centered(own.center_x(), own.center_y(), own.width / 100.0, own.height / 100.0)
  var depth = @figures[at].numbers.size
  for other in near.all() {
    if @outlines[other].holds(spot) { depth += @figures[other].numbers.size }
    if depth > most_on_one_spot { return true }
  }

  false
}
