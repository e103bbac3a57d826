// Why following branches finds just the pieces that are on the floor.
part of pieces

spec fn found_along(floor: Plan, some_branches: [Branch], frame: Frame, search: Search) -> Int {
  claim result >= 0

  some_branches.sum(
    branch => found_in(floor.symbols, branch.symbol, frame.around(branch.pose.frame()), search)
  )
}

// Wherever they stand, the branches hold what the placements do.
spec fn stand_for(floor: Plan, some_branches: [Branch], placements: [Placement]) -> Bool {
  (every branch in some_branches { branch.symbol < floor.symbols.size }) and every search: Search {
    every frame: Frame {
      if search.has_settings_of(floor) and 0 <= frame.turns <= 3 {
        found_along(floor, some_branches, frame, search)
          == found_among(floor.symbols, placements, frame, search)
      }
    }
  }
}

spec fn are_branches_of(floor: Plan, branches_of: [List<Branch>]) -> Bool {
  branches_of.size <= floor.symbols.size and every id in 0..branches_of.size {
    if floor.symbols[id].body is :group(parts) { stand_for(floor, branches_of[id], parts) }
  }
}

proof fn nesting_order_is_ignored(outer: Frame, middle: Frame, inner: Frame) {
  require 0 <= outer.turns <= 3, 0 <= middle.turns <= 3, 0 <= inner.turns <= 3
  claim outer.around(middle).around(inner) == outer.around(middle.around(inner))
}

spec fn are_within(before: [Branch], outer: WidePose, after: [Branch]) -> Bool {
  after.size == before.size and every i in 0..before.size {
    after[i].symbol == before[i].symbol
      and after[i].pose.frame() == outer.frame().around(before[i].pose.frame())
  }
}

proof fn moved_within(
  floor: Plan,
  before: [Branch],
  outer: WidePose,
  after: [Branch],
  frame: Frame,
  search: Search,
) {
  require are_within(before, outer, after), 0 <= frame.turns <= 3
  claim found_along(floor, after, frame, search)
    == found_along(floor, before, frame.around(outer.frame()), search)

  if before.size > 0 {
    last = before.size - 1
    moved_within(floor, before[..last], outer, after[..last], frame, search)
    nesting_order_is_ignored(frame, outer.frame(), before[last].pose.frame())
  }
}

// A branch to a group can be replaced by the group's own branches.
proof fn open_branch(floor: Plan, branches_of: [List<Branch>], whole: Branch, inside: [Branch]) {
  require are_branches_of(floor, branches_of), whole.symbol < branches_of.size
  require floor.symbols[whole.symbol].body is :group(_),
    are_within(branches_of[whole.symbol], whole.pose, inside)
  claim every branch in inside { branch.symbol < floor.symbols.size }
  claim every search: Search {
    every frame: Frame {
      if search.has_settings_of(floor) and 0 <= frame.turns <= 3 {
        found_along(floor, inside, frame, search)
          == found_in(floor.symbols, whole.symbol, frame.around(whole.pose.frame()), search)
      }
    }
  } by {
    moved_within(floor, branches_of[whole.symbol], whole.pose, inside, frame, search)
    layout.open_group(
      floor.symbols,
      whole.symbol,
      floor.symbols[whole.symbol].body.parts(),
      frame.around(whole.pose.frame()),
      search,
    )
  }
}
