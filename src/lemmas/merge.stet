// Why an import's count adds up, and why an arrangement that's imported again finds the symbols
// that it became the first time.
part of merge

proof fn has_joint_settings(counted: Plan, floor: Plan, other: Plan, piece: Piece) {
  require every name: Name {
    if counted.layers.has(name) {
      counted.layers.get(name)
        == if floor.layers.has(name) { floor.layers.get(name) } else { other.layers.get(name) }
    }
  }

  claim needed(counted, piece) == found_on_floor(counted, joint_search(floor, other, piece))

  joint = joint_search(floor, other, piece)
  layout.other_layers_are_ignored(counted, search_for(counted, piece), joint)
}

// Whether each of their symbols before `end` that has a new id was given the right one.
spec fn are_chosen(
  ours: [Symbol],
  after: [Symbol],
  theirs: [Symbol],
  new_ids: [Size?],
  end: Int,
) -> Bool {
  0 <= end <= new_ids.size and every id in 0..end {
    if new_ids[id] is some(chosen) { is_chosen(ours, after, theirs, id, chosen) }
  }
}

// Whether no symbol from `start` on is named after one of theirs from `their_start` on.
spec fn are_not_named_after(
  symbols: [Symbol],
  start: Size,
  theirs: [Symbol],
  their_start: Size,
) -> Bool {
  every each in start..symbols.size {
    every id in their_start..theirs.size { rank(symbols[each].name, theirs, id) == 2 }
  }
}

// The number is all that follows the last hyphen.
proof fn one_base(name: [u8], base: [u8], other: [u8]) {
  require matching.is_numbered(name, base), matching.is_numbered(name, other)
  claim base == other

  prove base.size < name.size and name[base.size] == '-' and name[..base.size] == base
  prove every i in base.size + 1..name.size { name[i] != '-' }
  prove other.size < name.size and name[other.size] == '-' and name[..other.size] == other
  prove every i in other.size + 1..name.size { name[i] != '-' }
}

proof fn named_after_one(name: Name, theirs: [Symbol], id: Size) {
  require has_distinct_names(theirs), id < theirs.size, rank(name, theirs, id) < 2
  claim every other in 0..theirs.size { other == id or rank(name, theirs, other) == 2 } by {
    if matching.is_numbered(name, theirs[id].name)
        and matching.is_numbered(name, theirs[other].name) {
      one_base(name, theirs[id].name, theirs[other].name)
    }
  }
}

proof fn one_more_chosen(
  ours: [Symbol],
  before: [Symbol],
  after: [Symbol],
  theirs: [Symbol],
  id: Size,
  earlier_ids: [Size?],
  new_ids: [Size?],
) {
  require has_distinct_names(theirs), id < theirs.size, is_best_match(ours, theirs, id, none)
  require ours.size <= before.size, before.is_prefix_of(after), after.size == before.size + 1
  require rank(after[before.size].name, theirs, id) < 2
  require are_chosen(ours, before, theirs, earlier_ids, id)
  require are_not_named_after(before, ours.size, theirs, id)
  require id < new_ids.size, new_ids[id] == before.size
  require every each in 0..id { new_ids[each] == earlier_ids[each] }
  claim are_chosen(ours, after, theirs, new_ids, id + 1)
  claim are_not_named_after(after, ours.size, theirs, id + 1)

  named_after_one(after[before.size].name, theirs, id)
}

proof fn chosen_again(
  ours: [Symbol],
  once: [Symbol],
  twice: [Symbol],
  theirs: [Symbol],
  id: Int,
  first: Size,
  second: Size,
) {
  require ours.is_prefix_of(once), once.is_prefix_of(twice), adds_no_match(ours, once)
  require is_chosen(ours, once, theirs, id, first), are_same(theirs, id, once, first)
  require is_chosen(once, twice, theirs, id, second), are_same(theirs, id, twice, second)
  claim first == second

  prove second < once.size

  contents.later_symbols_are_ignored(theirs, theirs, id, once, twice, second)
  if first < ours.size {
    contents.later_symbols_are_ignored(theirs, theirs, id, ours, once, first)
  }

  if second < ours.size {
    contents.later_symbols_are_ignored(theirs, theirs, id, ours, once, second)
  } else if first < ours.size {
    contents.symmetric(theirs, id, once, second)
    contents.transitive(once, second, theirs, id, ours, first)
  }
}

proof fn all_chosen_again(
  ours: [Symbol],
  once: [Symbol],
  twice: [Symbol],
  other: Plan,
  asked: Name?,
  first: [Placement],
  second: [Placement],
) {
  require ours.is_prefix_of(once), once.is_prefix_of(twice), adds_no_match(ours, once)
  require if asked is some(name) {
    any symbol in other.symbols { symbol.name == name }
  }

  require places_the_chosen(ours, other, asked, once, first),
    keeps_contents(other, asked, once, first)
  require places_the_chosen(once, other, asked, twice, second),
    keeps_contents(other, asked, twice, second)
  claim place_the_same(first, second)

  if asked is some(name) {
    id = other.symbols.find_where(symbol => symbol.name == name) else 0
    chosen_again(ours, once, twice, other.symbols, id, first[0].symbol, second[0].symbol)
  } else {
    prove every i in 0..first.size { second[i].symbol == first[i].symbol } by {
      id = other.placements[i].symbol
      chosen_again(ours, once, twice, other.symbols, id, first[i].symbol, second[i].symbol)
    }
  }
}
