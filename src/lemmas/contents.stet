// The facts about pairing off. Each is an induction on the parts, and on the symbols below them.
part of contents

// Where the last part's partner is.
pub spec fn partner_of_last(
  symbols: [Symbol],
  parts: [Placement],
  others: [Symbol],
  other_parts: [Placement],
) -> Int {
  opaque

  require parts.size > 0, pair_off(symbols, parts, others, other_parts)
  claim 0 <= result < other_parts.size
  claim are_partners(symbols, parts[parts.size - 1], others, other_parts[result])
  claim pair_off(symbols, parts[..parts.size - 1], others, other_parts.without(result))

  last = parts.size - 1
  range_list(0, other_parts.size).find_where(at => {
    0 <= at < other_parts.size
      and are_partners(symbols, parts[last], others, other_parts[at])
      and pair_off(symbols, parts[..last], others, other_parts.without(at))
  }) else 0
}

// Where any part's partner is.
spec fn partner_of(
  symbols: [Symbol],
  parts: [Placement],
  others: [Symbol],
  other_parts: [Placement],
  at: Int,
) -> Int {
  require 0 <= at < parts.size, pair_off(symbols, parts, others, other_parts)
  claim 0 <= result < other_parts.size
  claim are_partners(symbols, parts[at], others, other_parts[result])
  claim pair_off(symbols, parts.without(at), others, other_parts.without(result))
  decreases parts.size

  last = parts.size - 1
  taken = partner_of_last(symbols, parts, others, other_parts)
  if at == last {
    prove parts.without(at) == parts[..last]
    return taken
  }

  among_rest = partner_of(symbols, parts[..last], others, other_parts.without(taken), at)
  found = if among_rest < taken { among_rest } else { among_rest + 1 }
  moved = if among_rest < taken { taken - 1 } else { taken }
  prove other_parts.without(found).without(moved) == other_parts.without(taken).without(among_rest)
  prove parts.without(at)[..last - 1] == parts[..last].without(at)
  proof pair_last(symbols, parts.without(at), others, other_parts.without(found), moved)
  found
}

proof fn pair_last(
  symbols: [Symbol],
  parts: [Placement],
  others: [Symbol],
  other_parts: [Placement],
  at: Int,
) {
  require parts.size > 0, 0 <= at < other_parts.size
  require are_partners(symbols, parts[parts.size - 1], others, other_parts[at])
  require pair_off(symbols, parts[..parts.size - 1], others, other_parts.without(at))
  claim pair_off(symbols, parts, others, other_parts)
}

// One more pair can go in at any two positions.
proof fn pair_any(
  symbols: [Symbol],
  parts: [Placement],
  others: [Symbol],
  other_parts: [Placement],
  at: Int,
  other_at: Int,
) {
  require 0 <= at < parts.size, 0 <= other_at < other_parts.size
  require are_partners(symbols, parts[at], others, other_parts[other_at])
  require pair_off(symbols, parts.without(at), others, other_parts.without(other_at))
  claim pair_off(symbols, parts, others, other_parts)
  decreases parts.size

  last = parts.size - 1
  if at < last {
    among_rest = partner_of_last(symbols, parts.without(at), others, other_parts.without(other_at))
    found = if among_rest < other_at { among_rest } else { among_rest + 1 }
    moved = if among_rest < other_at { other_at - 1 } else { other_at }
    pair_any(symbols, parts[..last], others, other_parts.without(found), at, moved)
  }
}

proof fn pairs_look_alike(
  symbols: [Symbol],
  parts: [Placement],
  others: [Symbol],
  other_parts: [Placement],
  frame: Frame,
  search: Search,
) {
  require pair_off(symbols, parts, others, other_parts)
  claim found_among(symbols, parts, frame, search)
    == found_among(others, other_parts, frame, search)
  decreases (symbols.size, parts.size)

  if parts.last() is some(last) {
    at = partner_of_last(symbols, parts, others, other_parts)
    (id, other_id) = (last.symbol, other_parts[at].symbol)
    prove are_same(symbols, id, others, other_id)
    pairs_look_alike(
      symbols,
      parts[..parts.size - 1],
      others,
      other_parts.without(at),
      frame,
      search,
    )
    if symbols[id].body is :group(xs) and others[other_id].body is :group(ys) {
      pairs_look_alike(
        symbols[..id],
        xs,
        others[..other_id],
        ys,
        frame.around(last.pose.frame()),
        search,
      )
    }

    prove found_at(symbols, last, frame, search) == found_at(others, other_parts[at], frame, search)
  }
}

proof fn pairs_are_symmetric(
  symbols: [Symbol],
  parts: [Placement],
  others: [Symbol],
  other_parts: [Placement],
) {
  require pair_off(symbols, parts, others, other_parts)
  claim pair_off(others, other_parts, symbols, parts)
  decreases (symbols.size, parts.size)

  if parts.size > 0 {
    last = parts.size - 1
    at = partner_of_last(symbols, parts, others, other_parts)
    (id, other_id) = (parts[last].symbol, other_parts[at].symbol)
    pairs_are_symmetric(symbols, parts[..last], others, other_parts.without(at))
    if symbols[id].body is :group(xs) and others[other_id].body is :group(ys) {
      pairs_are_symmetric(symbols[..id], xs, others[..other_id], ys)
    }

    pair_any(others, other_parts, symbols, parts, at, last)
  }
}

proof fn pairs_are_transitive(
  first: [Symbol],
  xs: [Placement],
  second: [Symbol],
  ys: [Placement],
  third: [Symbol],
  zs: [Placement],
) {
  require pair_off(first, xs, second, ys), pair_off(second, ys, third, zs)
  claim pair_off(first, xs, third, zs)
  decreases (first.size, xs.size)

  if xs.size > 0 {
    i = xs.size - 1
    j = partner_of_last(first, xs, second, ys)
    k = partner_of(second, ys, third, zs, j)
    (a, b, c) = (xs[i].symbol, ys[j].symbol, zs[k].symbol)
    pairs_are_transitive(first, xs[..i], second, ys.without(j), third, zs.without(k))
    if first[a].body is :group(in_a)
        and second[b].body is :group(in_b)
        and third[c].body is :group(in_c) {
      pairs_are_transitive(first[..a], in_a, second[..b], in_b, third[..c], in_c)
    }

    prove are_same(first, a, third, c)
  }
}
