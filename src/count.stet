// Counts the furniture that a plan needs.
import ./layout { Search, found_among, found_at, found_in, origin, search_for }
import ./plan { Piece, Placement, Plan, Symbol }

pub data TooMany {}

pub TooMany is Shown {
  fn text(self) -> Text {
    "something is placed more than {Int.max_value().with_commas()} times"
  }
}

// Each symbol is visited once, however often it's placed, and passes its own total on to its parts.
pub fn furniture(floor: Plan) -> Map<Piece, Int> {
  claim if succeeds {
    every piece: Piece { (result.get(piece) else 0) == layout.needed(floor, piece) }
  }

  var uses_of = List.filled(floor.symbols.size, 0), counts = Map<Piece, Int>()
  add_uses(floor, edit uses_of, floor.placements, 1, floor.symbols.size)
  for id in reverse 0..floor.symbols.size {
    invariant every piece: Piece {
      (counts.get(piece) else 0) + held(floor.symbols, uses_of, id, search_for(floor, piece))
        == layout.needed(floor, piece)
    }

    times = uses_of[id]
    if times == 0 { continue }
    match floor.symbols[id].body {
      :furniture(piece) => {
        counts[piece] = (counts.get(piece) else 0).checked_add(times) else fail TooMany {}
      }
      :group(parts) => {
        add_uses(floor, edit uses_of, parts, times, id)
        prove every piece: Piece {
          found_in(floor.symbols, id, origin(), search_for(floor, piece))
            == found_among(floor.symbols, parts, origin(), search_for(floor, piece))
        } by {
          layout.open_group(floor.symbols, id, parts, origin(), search_for(floor, piece))
        }
      }
    }
  }

  counts
}

// Records that the visible placements, all of symbols below `end`, each occur this many times.
fn add_uses(floor: Plan, edit uses_of: List<Int>, placements: [Placement], times: Int, end: Size) {
  proved require plan.only_places(placements, end), end <= uses_of.size
  claim uses_of.size == old uses_of.size
  claim if succeeds {
    every piece: Piece {
      held(floor.symbols, uses_of, end, search_for(floor, piece))
        == held(floor.symbols, old uses_of, end, search_for(floor, piece))
          + times * found_among(floor.symbols, placements, origin(), search_for(floor, piece))
    }
  }

  for at, placement in placements {
    invariant uses_of.size == old uses_of.size
    invariant every piece: Piece {
      held(floor.symbols, uses_of, end, search_for(floor, piece))
        == held(floor.symbols, old uses_of, end, search_for(floor, piece))
          + times * found_among(floor.symbols, placements[..at], origin(), search_for(floor, piece))
    }

    if placement.layers.any(layer => floor.layers.get(layer) == :hidden) { continue }
    spec before = uses_of
    uses_of[placement.symbol] = uses_of[placement.symbol].checked_add(times) else fail TooMany {}
    prove every piece: Piece {
      held(floor.symbols, uses_of, end, search_for(floor, piece))
        == held(floor.symbols, before, end, search_for(floor, piece))
          + times * found_at(floor.symbols, placement, origin(), search_for(floor, piece))
    } by {
      one_more(
        floor.symbols,
        before,
        uses_of,
        end,
        placement.symbol,
        times,
        search_for(floor, piece),
      )
      layout.anywhere(
        floor.symbols,
        placement.symbol,
        origin(),
        origin().around(placement.pose.frame()),
        search_for(floor, piece),
      )
    }
  }
}

// What the uses of the first `end` symbols add up to.
spec fn held(symbols: [Symbol], uses_of: [Int], end: Int, search: Search) -> Int {
  if not 0 < end <= uses_of.size { return 0 }
  held(symbols, uses_of, end - 1, search)
    + uses_of[end - 1] * found_in(symbols, end - 1, origin(), search)
}

proof fn one_more(
  symbols: [Symbol],
  before: [Int],
  after: [Int],
  end: Int,
  id: Int,
  times: Int,
  search: Search,
) {
  require 0 <= id < before.size, 0 <= end <= before.size
  require after == before.with_item_at(id, before[id] + times)
  claim held(symbols, after, end, search)
    == held(symbols, before, end, search)
      + if id < end { times * found_in(symbols, id, origin(), search) } else { 0 }

  if end > 0 { one_more(symbols, before, after, end - 1, id, times, search) }
}
