// The terms that an import's claims are stated in, and two more claims that follow from those. None
// of this is built into the program.
part of merge

// What the request asks to be put on the floor.
pub spec fn requested(other: Plan, request: Request, search: Search) -> Int {
  if not is_visible(request.layers, search.layers) { return 0 }
  name = request.symbol
    else return found_among(other.symbols, other.placements, request.pose.frame(), search)
  id = other.symbols.find_where(symbol => symbol.name == name) else return 0
  layout.found_in(other.symbols, id, request.pose.frame(), search)
}

// `added` places, in order, a match for each symbol that was asked for.
pub spec fn keeps_contents(
  other: Plan,
  asked: Name?,
  symbols: [Symbol],
  added: [Placement],
) -> Bool {
  if asked is some(name) {
    added.size == 1 and every id, symbol in other.symbols {
      if symbol.name == name { are_same(other.symbols, id, symbols, added[0].symbol) }
    }
  } else {
    added.size == other.placements.size and every i, placement in other.placements {
      are_same(other.symbols, placement.symbol, symbols, added[i].symbol)
    }
  }
}

// `added` places, in order, what each symbol that was asked for has to become, as `is_chosen` says.
// `before` and `after` are our symbols before and after the import.
pub spec fn places_the_chosen(
  before: [Symbol],
  other: Plan,
  asked: Name?,
  after: [Symbol],
  added: [Placement],
) -> Bool {
  if asked is some(name) {
    added.size == 1 and every id, symbol in other.symbols {
      if symbol.name == name { is_chosen(before, after, other.symbols, id, added[0].symbol) }
    }
  } else {
    added.size == other.placements.size and every i, placement in other.placements {
      is_chosen(before, after, other.symbols, placement.symbol, added[i].symbol)
    }
  }
}

// Their symbol `id` becomes its best match among those that were there. If it has none, it becomes
// a new symbol, which is the only new one that's named after it.
pub spec fn is_chosen(
  before: [Symbol],
  after: [Symbol],
  theirs: [Symbol],
  id: Int,
  chosen: Size,
) -> Bool {
  if chosen < before.size { return is_best_match(before, theirs, id, chosen) }
  is_best_match(before, theirs, id, none)
    and chosen < after.size
    and every each in before.size..after.size {
      is_named_after(after[each].name, theirs, id) == (each == chosen)
    }
}

// No symbol that's new in `after` matches one of those in `before`.
pub spec fn adds_no_match(before: [Symbol], after: [Symbol]) -> Bool {
  every added in before.size..after.size {
    every id in 0..before.size { not are_same(after, added, before, id) }
  }
}

// Each layer has this plan's setting, or else the other's.
pub spec fn joint_search(floor: Plan, other: Plan, piece: Piece) -> Search {
  Search { piece, layers: SpecMap.of(other.layers).union(SpecMap.of(floor.layers)), spot: none }
}

// If two plans agree about the layers that they share, importing one into the other adds up their
// counts, wherever it's put.
pub proof fn adds_up_the_counts(floor: Plan, other: Plan, pose: Pose, piece: Piece) {
  require every name: Name {
    if floor.layers.has(name) and other.layers.has(name) {
      floor.layers.get(name) == other.layers.get(name)
    }
  }

  claim if merge(floor, other, Request { pose }) returns merged {
    needed(merged.floor, piece) == needed(floor, piece) + needed(other, piece)
  }

  joint = joint_search(floor, other, piece)
  layout.other_layers_are_ignored(other, search_for(other, piece), joint)
  layout.placements_anywhere(other.symbols, other.placements, pose.frame(), origin(), joint)
}

// Importing the same arrangement twice in a row places the same symbols both times, even if the
// second is put somewhere else.
pub proof fn places_the_same_again(floor: Plan, other: Plan, request: Request, again: Request) {
  require again.symbol == request.symbol
  claim if merge(floor, other, request) returns once
      and merge(once.floor, other, again) returns twice {
    place_the_same(
      once.floor.placements[floor.placements.size..],
      twice.floor.placements[once.floor.placements.size..],
    )
  }

  if merge(floor, other, request) returns once and merge(once.floor, other, again) returns twice {
    all_chosen_again(
      floor.symbols,
      once.floor.symbols,
      twice.floor.symbols,
      other,
      request.symbol,
      once.floor.placements[floor.placements.size..],
      twice.floor.placements[once.floor.placements.size..],
    )
  }
}

pub spec fn place_the_same(first: [Placement], second: [Placement]) -> Bool {
  first.size == second.size and every i, placement in first { second[i].symbol == placement.symbol }
}
