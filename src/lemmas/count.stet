// Why passing totals down from each symbol to its parts gives the right count.
part of count

// Pieces and symbols are passed down in the same way, so one proof counts both.
spec type Thing = piece(Piece) | symbol(Size)

// How many of the thing one symbol holds.
spec fn amount(floor: Plan, id: Int, thing: Thing) -> Int {
  claim result >= 0

  match thing {
    :piece(piece) => found_in(floor.symbols, id, origin(), search_for(floor, piece))
    :symbol(target) => layout.times_in(floor.symbols, id, SpecMap.of(floor.layers), target)
  }
}

spec fn amount_among(floor: Plan, placements: [Placement], thing: Thing) -> Int {
  placements.sum(placement => {
    if is_visible(placement.layers, SpecMap.of(floor.layers)) {
      amount(floor, placement.symbol, thing)
    } else {
      0
    }
  })
}

// What the uses of the first `end` symbols add up to.
spec fn held(floor: Plan, uses_of: [Int], end: Int, thing: Thing) -> Int {
  if not 0 < end <= uses_of.size { return 0 }
  held(floor, uses_of, end - 1, thing) + uses_of[end - 1] * amount(floor, end - 1, thing)
}

proof fn pieces_among(floor: Plan, placements: [Placement], piece: Piece) {
  claim amount_among(floor, placements, :piece(piece))
    == found_among(floor.symbols, placements, origin(), search_for(floor, piece))

  if placements.last() is some(last) {
    pieces_among(floor, placements[..placements.size - 1], piece)
    frame = origin().around(last.pose.frame())
    layout.anywhere(floor.symbols, last.symbol, origin(), frame, search_for(floor, piece))
  }
}

proof fn on_the_floor(floor: Plan) {
  claim every piece: Piece {
    amount_among(floor, floor.placements, :piece(piece)) == needed(floor, piece)
  } by {
    pieces_among(floor, floor.placements, piece)
  }

  claim every target: Size {
    amount_among(floor, floor.placements, :symbol(target)) == times_placed(floor, target)
  }
}

proof fn open_group(floor: Plan, id: Int, parts: [Placement]) {
  require 0 <= id < floor.symbols.size, floor.symbols[id].body is :group(own) and own == parts
  claim every piece: Piece {
    amount(floor, id, :piece(piece)) == amount_among(floor, parts, :piece(piece))
  } by {
    pieces_among(floor, parts, piece)
    layout.open_group(floor.symbols, id, parts, origin(), search_for(floor, piece))
  }

  claim every target: Size {
    if target < id {
      amount(floor, id, :symbol(target)) == amount_among(floor, parts, :symbol(target))
    }
  }
}

proof fn none_held(floor: Plan, uses_of: [Int], end: Int) {
  require every uses in uses_of { uses == 0 }
  claim every thing: Thing { held(floor, uses_of, end, thing) == 0 }

  if end > 0 { none_held(floor, uses_of, end - 1) }
}

// No symbol is held by those that come before it.
proof fn not_held_earlier(floor: Plan, uses_of: [Int], end: Int, target: Size) {
  require end <= target
  claim held(floor, uses_of, end, :symbol(target)) == 0

  if end > 0 { not_held_earlier(floor, uses_of, end - 1, target) }
}

proof fn at_least(floor: Plan, uses_of: [Int], end: Int, thing: Thing) {
  require 0 <= end <= uses_of.size == floor.symbols.size, every uses in uses_of { uses >= 0 }
  claim held(floor, uses_of, end, thing) >= 0
  claim if thing is :symbol(id) and id < end { held(floor, uses_of, end, thing) >= uses_of[id] }

  if end > 0 { at_least(floor, uses_of, end - 1, thing) }
}

proof fn one_more(
  floor: Plan,
  before: [Int],
  after: [Int],
  end: Int,
  id: Int,
  times: Int,
  thing: Thing,
) {
  require 0 <= id < before.size, 0 <= end <= before.size
  require after == before.with_item_at(id, before[id] + times)
  claim held(floor, after, end, thing)
    == held(floor, before, end, thing) + if id < end { times * amount(floor, id, thing) } else { 0 }

  if end > 0 { one_more(floor, before, after, end - 1, id, times, thing) }
}
