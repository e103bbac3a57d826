// Why an import's count adds up, why each symbol that it adds keeps its claims true, and why an
// arrangement that's imported again finds the symbols that it became the first time.
part of merge

proof fn has_joint_settings(counted: Plan, floor: Plan, other: Plan, piece: Piece) {
  require every name: Name {
    if counted.layers.has(name) {
      counted.layers.get(name)
        == if floor.layers.has(name) { floor.layers.get(name) } else { other.layers.get(name) }
    }
  }

  claim needed(counted, piece) == found_on_floor(counted, joint_search(floor, other, piece))

  joint = joint_search(floor, other, piece)
  layout.other_layers_are_ignored(counted, search_for(counted, piece), joint)
}

// `chosen` is the arrangement, `copies` is the same with our symbols, and `added` is where it ends
// up.
proof fn floor_gains_the_arrangement(
  floor: Plan,
  other: Plan,
  request: Request,
  chosen: [Placement],
  new_ids: [Size?],
  symbols: [Symbol],
  copies: [Placement],
  added: [Placement],
) {
  require floor.symbols.is_prefix_of(symbols), is_faithful(other.symbols, new_ids, symbols)
  require plan.are_renumbered(chosen, new_ids, copies)
  require nesting.are_lifted(copies, request.pose, request.layers, added)
  claim every search: Search {
    found_among(symbols, floor.placements + added, origin(), search)
      == found_on_floor(floor, search)
        + if is_visible(request.layers, search.layers) {
          found_among(other.symbols, chosen, request.pose.frame(), search)
        } else {
          0
        }
  } by {
    layout.placements_ignore_later_symbols(
      floor.symbols,
      symbols,
      floor.placements,
      origin(),
      search,
    )
    nesting.lifted_stay_put(symbols, copies, request.pose, request.layers, added, search)
    copying.renumbered_stay_put(
      other.symbols,
      chosen,
      new_ids,
      symbols,
      copies,
      request.pose.frame(),
      search,
    )
  }
}

// Whether each of their symbols before `end` that has a new id was given the right one.
spec fn are_chosen(
  ours: [Symbol],
  after: [Symbol],
  theirs: [Symbol],
  new_ids: [Size?],
  end: Int,
) -> Bool {
  0 <= end <= new_ids.size and every id in 0..end {
    if new_ids[id] is some(chosen) { is_chosen(ours, after, theirs, id, chosen) }
  }
}

// Whether no symbol from `start` on is named after one of theirs from `their_start` on.
spec fn are_not_named_after(
  symbols: [Symbol],
  start: Size,
  theirs: [Symbol],
  their_start: Size,
) -> Bool {
  every each in start..symbols.size {
    every id in their_start..theirs.size { not is_named_after(symbols[each].name, theirs, id) }
  }
}

proof fn one_more_without_match(
  ours: [Symbol],
  before: [Symbol],
  after: [Symbol],
  theirs: [Symbol],
  id: Int,
) {
  require adds_no_match(ours, before), before.is_prefix_of(after), after.size == before.size + 1
  require are_same(theirs, id, after, before.size), is_best_match(ours, theirs, id, none)
  claim adds_no_match(ours, after)

  prove every added in ours.size..after.size {
    every each in 0..ours.size { not are_same(after, added, ours, each) }
  } by {
    if added == before.size and are_same(after, added, ours, each) {
      contents.transitive(theirs, id, after, added, ours, each)
    }
  }
}

proof fn one_more_chosen(
  ours: [Symbol],
  before: [Symbol],
  after: [Symbol],
  theirs: [Symbol],
  id: Size,
  earlier_ids: [Size?],
  new_ids: [Size?],
) {
  require has_distinct_names(theirs), id < theirs.size, is_best_match(ours, theirs, id, none)
  require ours.size <= before.size, before.is_prefix_of(after), after.size == before.size + 1
  require is_named_after(after[before.size].name, theirs, id)
  require are_chosen(ours, before, theirs, earlier_ids, id)
  require are_not_named_after(before, ours.size, theirs, id)
  require id < new_ids.size, new_ids[id] == before.size
  require every each in 0..id { new_ids[each] == earlier_ids[each] }
  claim are_chosen(ours, after, theirs, new_ids, id + 1)
  claim are_not_named_after(after, ours.size, theirs, id + 1)
}

proof fn chosen_again(
  ours: [Symbol],
  once: [Symbol],
  twice: [Symbol],
  theirs: [Symbol],
  id: Int,
  first: Size,
  second: Size,
) {
  require ours.is_prefix_of(once), once.is_prefix_of(twice), adds_no_match(ours, once)
  require is_chosen(ours, once, theirs, id, first), are_same(theirs, id, once, first)
  require is_chosen(once, twice, theirs, id, second), are_same(theirs, id, twice, second)
  claim first == second

  // A symbol that had a match the first time can't match one that was added then.
  if first < ours.size and second >= ours.size {
    contents.symmetric(theirs, id, once, second)
    contents.transitive(once, second, theirs, id, ours, first)
  }
}

proof fn all_chosen_again(
  ours: [Symbol],
  once: [Symbol],
  twice: [Symbol],
  other: Plan,
  asked: Name?,
  first: [Placement],
  second: [Placement],
) {
  require ours.is_prefix_of(once), once.is_prefix_of(twice), adds_no_match(ours, once)
  require if asked is some(name) {
    any symbol in other.symbols { symbol.name == name }
  }

  require places_the_chosen(ours, other, asked, once, first),
    keeps_contents(other, asked, once, first)
  require places_the_chosen(once, other, asked, twice, second),
    keeps_contents(other, asked, twice, second)
  claim place_the_same(first, second)

  if asked is some(name) {
    id = other.symbols.find_where(symbol => symbol.name == name) else 0
    chosen_again(ours, once, twice, other.symbols, id, first[0].symbol, second[0].symbol)
  } else {
    prove every i in 0..first.size { second[i].symbol == first[i].symbol } by {
      id = other.placements[i].symbol
      chosen_again(ours, once, twice, other.symbols, id, first[i].symbol, second[i].symbol)
    }
  }
}
