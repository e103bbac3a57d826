// What it means for two symbols' full contents to match. This is the meaning that the claims about
// merging speak of, and none of it is built into the program.
part lemmas/contents

import ./geometry { Frame }
import ./layout { Search, found_among, found_at, found_in }
import ./plan { Placement, Symbol }

// Two pieces of furniture match if they have the same description and shape, and two groups match
// if their parts pair off. The names of symbols play no part.
pub spec fn are_same(symbols: [Symbol], id: Int, others: [Symbol], other_id: Int) -> Bool {
  decreases (symbols.size, 0)

  if not (0 <= id < symbols.size and 0 <= other_id < others.size) { return false }
  match symbols[id].body {
    :furniture(_) => others[other_id].body == symbols[id].body
    :group(parts) => others[other_id].body is :group(other_parts)
      and pair_off(symbols[..id], parts, others[..other_id], other_parts)
  }
}

// Each part has a partner of its own, in any order, and none is left over.
pub spec fn pair_off(
  symbols: [Symbol],
  parts: [Placement],
  others: [Symbol],
  other_parts: [Placement],
) -> Bool {
  decreases (symbols.size, 2 + parts.size)

  if parts.size == 0 { return other_parts.size == 0 }
  last = parts.size - 1
  any at in 0..other_parts.size {
    are_partners(symbols, parts[last], others, other_parts[at])
      and pair_off(symbols, parts[..last], others, other_parts.without(at))
  }
}

pub spec fn are_partners(
  symbols: [Symbol],
  part: Placement,
  others: [Symbol],
  other: Placement,
) -> Bool {
  decreases (symbols.size, 1)

  part.pose == other.pose
    and part.layers == other.layers
    and are_same(symbols, part.symbol, others, other.symbol)
}

// Wherever matching symbols are placed, and however the layers are set, they put the same furniture
// in the same spots.
pub proof fn same_look_alike(
  symbols: [Symbol],
  id: Int,
  others: [Symbol],
  other_id: Int,
  frame: Frame,
  search: Search,
) {
  require are_same(symbols, id, others, other_id)
  claim found_in(symbols, id, frame, search) == found_in(others, other_id, frame, search)

  if symbols[id].body is :group(parts) and others[other_id].body is :group(other_parts) {
    pairs_look_alike(symbols[..id], parts, others[..other_id], other_parts, frame, search)
  }
}

pub proof fn symmetric(symbols: [Symbol], id: Int, others: [Symbol], other_id: Int) {
  require are_same(symbols, id, others, other_id)
  claim are_same(others, other_id, symbols, id)

  if symbols[id].body is :group(parts) and others[other_id].body is :group(other_parts) {
    pairs_are_symmetric(symbols[..id], parts, others[..other_id], other_parts)
  }
}

pub proof fn transitive(
  first: [Symbol],
  a: Int,
  second: [Symbol],
  b: Int,
  third: [Symbol],
  c: Int,
) {
  require are_same(first, a, second, b), are_same(second, b, third, c)
  claim are_same(first, a, third, c)

  if first[a].body is :group(xs) and second[b].body is :group(ys) and third[c].body is :group(zs) {
    pairs_are_transitive(first[..a], xs, second[..b], ys, third[..c], zs)
  }
}

// A match doesn't depend on the symbols that come after either one.
pub proof fn later_symbols_are_ignored(
  shorter: [Symbol],
  longer: [Symbol],
  id: Int,
  other_shorter: [Symbol],
  other_longer: [Symbol],
  other_id: Int,
) {
  require shorter.is_prefix_of(longer), 0 <= id < shorter.size
  require other_shorter.is_prefix_of(other_longer), 0 <= other_id < other_shorter.size
  claim are_same(shorter, id, other_shorter, other_id)
    == are_same(longer, id, other_longer, other_id)
}

// Parts that are partners one by one still pair off when one side is put in another order.
pub proof fn in_any_order(
  symbols: [Symbol],
  parts: [Placement],
  others: [Symbol],
  partners: [Placement],
  reordered: [Placement],
) {
  require parts.size == partners.size, is_permutation(partners, reordered)
  require every i in 0..parts.size { are_partners(symbols, parts[i], others, partners[i]) }
  claim pair_off(symbols, parts, others, reordered)

  if parts.size > 0 {
    last = parts.size - 1
    at = reordered.find_where(each => each == partners[last]) else 0
    in_any_order(symbols, parts[..last], others, partners[..last], reordered.without(at))
  }
}
