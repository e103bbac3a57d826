// What a swap does to the floor. Each is an induction on the placements, and on the symbols below.
part of swapping

spec fn is_swap(before: Plan, after: Plan, old_id: Size, new_id: Size) -> Bool {
  old_id < before.symbols.size
    and new_id < before.symbols.size
    and has_swapped_symbols(
      before.symbols,
      before.symbols[old_id].name,
      before.symbols[new_id].name,
      after.symbols,
    )
}

// Names are distinct, so the symbol that has the same name after a swap is the same symbol.
proof fn namesake(before: Plan, after: Plan, old_id: Size, new_id: Size, id: Size, moved: Size) {
  require is_swap(before, after, old_id, new_id),
    id < before.symbols.size,
    moved < after.symbols.size
  require after.symbols[moved].name == before.symbols[id].name
  claim match before.symbols[id].body {
    :furniture(_) => after.symbols[moved].body == before.symbols[id].body
    :group(parts) => after.symbols[moved].body is :group(new_parts)
      and are_swapped(
        before.symbols,
        parts,
        before.symbols[old_id].name,
        before.symbols[new_id].name,
        after.symbols,
        new_parts,
      )
  }
}

// The new symbol, which is now at `new_moved`, holds only symbols before it. So nothing in it, or
// in any of those, has been swapped.
proof fn symbol_is_unchanged(
  before: Plan,
  after: Plan,
  old_id: Size,
  new_id: Size,
  new_moved: Size,
  id: Size,
  moved: Size,
  frame: Frame,
  search: Search,
) {
  require is_swap(before, after, old_id, new_id),
    id < before.symbols.size,
    moved <= new_moved < after.symbols.size
  require after.symbols[new_moved].name == before.symbols[new_id].name
  require after.symbols[moved].name == before.symbols[id].name
  claim found_in(after.symbols, moved, frame, search) == found_in(before.symbols, id, frame, search)
  decreases moved

  if before.symbols[id].body is :group(parts) and after.symbols[moved].body is :group(new_parts) {
    layout.open_group(before.symbols, id, parts, frame, search)
    layout.open_group(after.symbols, moved, new_parts, frame, search)
    prove every i in 0..parts.size {
      found_at(after.symbols, new_parts[i], frame, search)
        == found_at(before.symbols, parts[i], frame, search)
    } by {
      symbol_is_unchanged(
        before,
        after,
        old_id,
        new_id,
        new_moved,
        parts[i].symbol,
        new_parts[i].symbol,
        frame.around(parts[i].pose.frame()),
        search,
      )
    }
  }
}

proof fn placements_are_exchanged(
  before: Plan,
  after: Plan,
  old_id: Size,
  new_id: Size,
  parts: [Placement],
  new_parts: [Placement],
  end: Size,
  frame: Frame,
  search: Search,
) {
  require is_swap(before, after, old_id, new_id),
    plan.only_places(parts, end),
    end <= before.symbols.size
  require are_swapped(
    before.symbols,
    parts,
    before.symbols[old_id].name,
    before.symbols[new_id].name,
    after.symbols,
    new_parts,
  )
  claim found_among(after.symbols, new_parts, frame, search)
    == found_among(before.symbols, parts, frame, search)
      - Exchange { symbols: before.symbols, id: old_id, stand_in: old_id, search }.found_among(
        parts, end, frame,
      )
      + Exchange { symbols: before.symbols, id: old_id, stand_in: new_id, search }.found_among(
        parts, end, frame,
      )
  decreases (end, parts.size)

  if parts.size > 0 {
    last = parts.size - 1
    placements_are_exchanged(
      before,
      after,
      old_id,
      new_id,
      parts[..last],
      new_parts[..last],
      end,
      frame,
      search,
    )
    (id, moved) = (parts[last].symbol, new_parts[last].symbol)
    inner = frame.around(parts[last].pose.frame())
    if id == old_id {
      symbol_is_unchanged(before, after, old_id, new_id, moved, new_id, moved, inner, search)
    } else {
      namesake(before, after, old_id, new_id, id, moved)
      if before.symbols[id].body is :group(inside)
          and after.symbols[moved].body is :group(new_inside) {
        layout.open_group(before.symbols, id, inside, inner, search)
        layout.open_group(after.symbols, moved, new_inside, inner, search)
        placements_are_exchanged(
          before, after, old_id, new_id, inside, new_inside, id, inner, search,
        )
      }
    }
  }
}

proof fn floor_is_exchanged(
  before: Plan,
  after: Plan,
  old_name: Str,
  new_name: Str,
  search: Search,
) {
  require defines(before, old_name), defines(before, new_name)
  require has_swapped_symbols(before.symbols, old_name, new_name, after.symbols)
  require are_swapped(
    before.symbols, before.placements, old_name, new_name, after.symbols, after.placements,
  )
  claim found_on_floor(after, search)
    == found_on_floor(before, search)
      - in_place_of(before, old_name, old_name, search)
      + in_place_of(before, old_name, new_name, search)

  if before.symbols.find_where(symbol => symbol.name == old_name) is some(old_id)
      and before.symbols.find_where(symbol => symbol.name == new_name) is some(new_id) {
    placements_are_exchanged(
      before,
      after,
      old_id,
      new_id,
      before.placements,
      after.placements,
      before.symbols.size,
      origin(),
      search,
    )
  }
}
