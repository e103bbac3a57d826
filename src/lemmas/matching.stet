// Why symbols that match always get the same number from a Catalog.
part of matching

spec fn has_sorted_parts(body: Body) -> Bool {
  if body is :group(parts) {
    every i in 0..parts.size {
      every j in 0..i { not parts[i] < parts[j] }
    }
  } else {
    true
  }
}

spec fn is_catalog(entries: [Symbol]) -> Bool {
  (every entry in entries { has_sorted_parts(entry.body) }) and every i in 0..entries.size {
    every j in 0..entries.size {
      if entries[i].body == entries[j].body { i == j }
    }
  }
}

proof fn one_number(
  entries: [Symbol],
  theirs: [Symbol],
  id: Int,
  number: Int,
  ours: [Symbol],
  our_id: Int,
  our_number: Int,
) {
  require is_catalog(entries), are_same(theirs, id, ours, our_id)
  require are_same(theirs, id, entries, number), are_same(ours, our_id, entries, our_number)
  claim number == our_number

  contents.symmetric(theirs, id, entries, number)
  contents.transitive(theirs, id, ours, our_id, entries, our_number)
  contents.transitive(entries, number, theirs, id, entries, our_number)
  entries_differ(entries, number, our_number)
}

// By induction, the parts of two entries that match are the same but for their order, and both
// are sorted.
proof fn entries_differ(entries: [Symbol], a: Int, b: Int) {
  require is_catalog(entries), are_same(entries, a, entries, b)
  claim a == b
  decreases (a, 1, 0)

  if entries[a].body is :group(xs) and entries[b].body is :group(ys) {
    partners_are_equal(entries, a, xs, b, ys)
    prove has_sorted_parts(entries[a].body) and has_sorted_parts(entries[b].body)

    permutation_sorted(xs, ys, (x, y) => x < y)
  }
}

proof fn partners_are_equal(entries: [Symbol], a: Int, xs: [Placement], b: Int, ys: [Placement]) {
  require is_catalog(entries), 0 <= a < entries.size, 0 <= b < entries.size
  require contents.pair_off(entries[..a], xs, entries[..b], ys)
  claim is_permutation(xs, ys)
  decreases (a, 0, xs.size)

  if xs.size > 0 {
    last = xs.size - 1
    at = contents.partner_of_last(entries[..a], xs, entries[..b], ys)
    entries_differ(entries, xs[last].symbol, ys[at].symbol)
    partners_are_equal(entries, a, xs[..last], b, ys.without(at))
  }
}
