// Copies symbols from one list to another, as purging and importing both do.
import ./contents { are_same }
import ./geometry { Frame }
import ./layout { Search, found_among }
import ./plan { Body, Name, Placement, Symbol, Visibility, are_renumbered, is_ordered, only_places }

// Returns a flag for each symbol, which is set if these placements use it at any depth. A hidden
// placement counts, since its layer may be shown again.
pub fn used_by(symbols: [Symbol], placements: [Placement]) -> List<Bool> {
  proved require is_ordered(symbols), only_places(placements, symbols.size)
  claim result.size == symbols.size
  claim are_flagged(placements, result) and parts_are_flagged(symbols, result, 0)

  var is_used = List.filled(symbols.size, false)
  flag(edit is_used, placements)
  for id in reverse 0..symbols.size {
    // One pass is enough, since a symbol's parts all come before it.
    invariant are_flagged(placements, is_used) and parts_are_flagged(symbols, is_used, id)

    if is_used[id] { flag(edit is_used, symbols[id].body.parts()) }
  }

  is_used
}

fn flag(edit is_used: List<Bool>, placements: [Placement]) {
  proved require only_places(placements, is_used.size)
  claim is_used.size == old is_used.size
    and every id in 0..is_used.size { is_used[id] == ((old is_used)[id] or places(placements, id)) }

  for placement in placements { is_used[placement.symbol] = true }
}

pub spec fn places(placements: [Placement], id: Int) -> Bool {
  any placement in placements { placement.symbol == id }
}

pub spec fn are_flagged(placements: [Placement], is_used: [Bool]) -> Bool {
  every placement in placements { is_used.get(placement.symbol) == true }
}

// Whether each flagged symbol from `start` on has all its parts flagged.
pub spec fn parts_are_flagged(symbols: [Symbol], is_used: [Bool], start: Size) -> Bool {
  every id in start..symbols.size {
    if is_used.get(id) == true and symbols[id].body is :group(parts) { are_flagged(parts, is_used) }
  }
}

// Whether each flagged symbol before `end` has been given a new id.
pub spec fn have_new_ids(is_used: [Bool], new_ids: [Size?], end: Int) -> Bool {
  is_used.size == new_ids.size and end <= new_ids.size and every id in 0..end {
    if is_used[id] { new_ids[id] is not none }
  }
}

// The layers that these placements, and the parts of the flagged symbols, are on.
pub fn layers_used_by(symbols: [Symbol], is_used: [Bool], placements: [Placement]) -> Set<Name> {
  proved require is_used.size == symbols.size
  claim never panics
  claim every layer: Name {
    result.has(layer) == (any_on(placements, layer) or any_part_on(symbols, is_used, layer))
  }

  var names = Set<Name>()
  add_layers(edit names, placements)
  for id, symbol in symbols {
    if is_used[id] { add_layers(edit names, symbol.body.parts()) }
  }

  names
}

fn add_layers(edit names: Set<Name>, placements: [Placement]) {
  claim every layer: Name {
    names.has(layer) == ((old names).has(layer) or any_on(placements, layer))
  }

  for placement in placements { names.extend(placement.layers) }
}

pub spec fn any_on(placements: [Placement], layer: Name) -> Bool {
  any placement in placements { placement.layers.has(layer) }
}

pub spec fn any_part_on(symbols: [Symbol], is_used: [Bool], layer: Name) -> Bool {
  any id in 0..symbols.size {
    is_used.get(id) == true and symbols[id].body is :group(parts) and any_on(parts, layer)
  }
}

// Whether the parts of the flagged symbols are on no layer but those that are defined here.
pub spec fn used_only_on(
  symbols: [Symbol],
  is_used: [Bool],
  layers: Map<Name, Visibility>,
) -> Bool {
  every id in 0..symbols.size {
    if is_used.get(id) == true { symbols[id].body.is_only_on(layers) }
  }
}

pub proof fn defines_those_used(symbols: [Symbol], is_used: [Bool], layers: Map<Name, Visibility>) {
  require every layer: Name {
    if any_part_on(symbols, is_used, layer) { layers.has(layer) }
  }

  claim used_only_on(symbols, is_used, layers)
}

// Adds symbol `id` of `from` to the end of `to`, and notes where. Its parts have to be there
// already.
pub fn copy_symbol(
  from: [Symbol],
  id: Size,
  name: Name,
  edit to: List<Symbol>,
  edit new_ids: List<Size?>,
) {
  proved require is_ordered(from), is_ordered(to), is_faithful(from, new_ids, to), id < from.size
  proved require if from[id].body is :group(parts) {
    every part in parts { new_ids[part.symbol] is not none }
  }

  claim never panics
  claim is_ordered(to) and is_faithful(from, new_ids, to)
  claim to.size == old to.size + 1 and to[..old to.size] == old to and to[old to.size].name == name
  claim plan.is_renumbered(from[id].body, old new_ids, to[old to.size].body)
  claim new_ids[id] == old to.size
    and every each in 0..from.size { each == id or new_ids[each] == (old new_ids)[each] }

  new_id = to.size
  to.push(Symbol { name, body: from[id].body.renumbered(new_ids) })
  proof copy_is_same(from, id, new_ids, to[new_id].body, to, new_id)
  new_ids[id] = new_id
}

// Each symbol of `from` that has a new id matches the symbol of `to` that has that id.
pub spec fn is_faithful(from: [Symbol], new_ids: [Size?], to: [Symbol]) -> Bool {
  new_ids.size == from.size and every id in 0..from.size {
    if new_ids[id] is some(new_id) { new_id < to.size and are_same(from, id, to, new_id) }
  }
}

pub proof fn stays_faithful(from: [Symbol], new_ids: [Size?], to: [Symbol], longer: [Symbol]) {
  require is_faithful(from, new_ids, to), to.is_prefix_of(longer)
  claim is_faithful(from, new_ids, longer)
}

pub proof fn renumbered_stay_put(
  from: [Symbol],
  placements: [Placement],
  new_ids: [Size?],
  to: [Symbol],
  copies: [Placement],
  frame: Frame,
  search: Search,
) {
  require is_faithful(from, new_ids, to), are_renumbered(placements, new_ids, copies)
  claim found_among(to, copies, frame, search) == found_among(from, placements, frame, search)

  if placements.size > 0 {
    last = placements.size - 1
    renumbered_stay_put(from, placements[..last], new_ids, to, copies[..last], frame, search)
    inner = frame.around(placements[last].pose.frame())
    contents.same_look_alike(from, placements[last].symbol, to, copies[last].symbol, inner, search)
  }
}

pub spec fn is_reordered(before: Body, after: Body) -> Bool {
  match before {
    :furniture(_) => after == before
    :group(parts) => after is :group(new_parts) and is_permutation(parts, new_parts)
  }
}

// A symbol matches its renumbered copy, whatever the order of the copy's parts.
pub proof fn copy_is_same(
  from: [Symbol],
  id: Int,
  new_ids: [Size?],
  body: Body,
  to: [Symbol],
  new_id: Int,
) {
  require is_ordered(from), is_ordered(to), is_faithful(from, new_ids, to)
  require 0 <= id < from.size, 0 <= new_id < to.size
  require plan.is_renumbered(from[id].body, new_ids, body), is_reordered(body, to[new_id].body)
  claim are_same(from, id, to, new_id)

  if from[id].body is :group(parts)
      and body is :group(copies)
      and to[new_id].body is :group(reordered) {
    contents.in_any_order(from[..id], parts, to[..new_id], copies, reordered)
  }
}
