// Counts the furniture that a plan needs.
part lemmas/count

import ./layout { found_among, found_in, is_visible, needed, origin, search_for, times_placed }
import ./plan { Piece, Placement, Plan }

pub data TooMany {}

pub TooMany is Shown {
  fn text(self) -> Text {
    "something is placed more than {Int.max_value().with_commas()} times"
  }
}

// Each symbol is visited once, however often it's placed, and passes its own total on to its parts.
pub fn furniture(floor: Plan) -> Map<Piece, Int> {
  claim never panics

  claim if succeeds {
    every piece: Piece { (result.get(piece) else 0) == needed(floor, piece) }
  }

  // There's no row for a piece that isn't needed.
  claim if succeeds {
    every _, number in result { number > 0 }
  }

  // It's refused just if some piece, or some symbol, stands there too many times for an Int.
  claim succeeds == is_countable(floor)

  var uses_of = List.filled(floor.symbols.size, 0), counts = Map<Piece, Int>()
  proof none_held(floor, uses_of, floor.symbols.size)
  proof on_the_floor(floor)
  add_uses(floor, edit uses_of, floor.placements, 1, floor.symbols.size)
  for id in reverse 0..floor.symbols.size {
    invariant uses_of.size == floor.symbols.size and every uses in uses_of { uses >= 0 }
    invariant every _, number in counts { number > 0 }
    invariant every piece: Piece {
      (counts.get(piece) else 0) + held(floor, uses_of, id, :piece(piece)) == needed(floor, piece)
    }

    invariant every target: Size {
      if target < id {
        held(floor, uses_of, id, :symbol(target)) == times_placed(floor, target)
      }
    }

    invariant every target in id..floor.symbols.size {
      times_placed(floor, target) <= Int.max_value()
    }

    times = uses_of[id]
    proof not_held_earlier(floor, uses_of, id, id)
    prove times == times_placed(floor, id)
    if times == 0 { continue }
    match floor.symbols[id].body {
      :furniture(piece) => {
        prove (counts.get(piece) else 0) + times <= needed(floor, piece) by {
          at_least(floor, uses_of, id, :piece(piece))
        }

        counts[piece] = (counts.get(piece) else 0).checked_add(times) else fail TooMany {}
      }
      :group(parts) => {
        proof open_group(floor, id, parts)
        add_uses(floor, edit uses_of, parts, times, id)
      }
    }
  }

  counts
}

pub spec fn is_countable(floor: Plan) -> Bool {
  (every piece: Piece { needed(floor, piece) <= Int.max_value() })
    and every id in 0..floor.symbols.size { times_placed(floor, id) <= Int.max_value() }
}

// Records that the visible placements, all of symbols below `end`, each occur this many times.
fn add_uses(floor: Plan, edit uses_of: List<Int>, placements: [Placement], times: Int, end: Size) {
  proved require plan.only_places(placements, end), end <= uses_of.size == floor.symbols.size
  proved require times > 0, every uses in uses_of { uses >= 0 }
  claim uses_of.size == old uses_of.size and every uses in uses_of { uses >= 0 }
  claim if succeeds {
    every thing: Thing {
      held(floor, uses_of, end, thing)
        == held(floor, old uses_of, end, thing) + times * amount_among(floor, placements, thing)
    }
  }

  claim if fails {
    any placement in placements {
      held(floor, old uses_of, end, :symbol(placement.symbol))
          + times * amount_among(floor, placements, :symbol(placement.symbol))
        > Int.max_value()
    }
  }

  for at, placement in placements {
    invariant uses_of.size == old uses_of.size and every uses in uses_of { uses >= 0 }
    invariant every thing: Thing {
      held(floor, uses_of, end, thing)
        == held(floor, old uses_of, end, thing)
          + times * amount_among(floor, placements[..at], thing)
    }

    if floor.hides(placement) { continue }
    spec before = uses_of
    spec own = Thing.symbol(placement.symbol)
    proof at_least(floor, uses_of, end, own)
    prove amount_among(floor, placements, own) >= amount_among(floor, placements[..at], own) + 1
    uses_of[placement.symbol] = uses_of[placement.symbol].checked_add(times) else fail TooMany {}
    prove every thing: Thing {
      held(floor, uses_of, end, thing)
        == held(floor, before, end, thing) + times * amount(floor, placement.symbol, thing)
    } by {
      one_more(floor, before, uses_of, end, placement.symbol, times, thing)
    }
  }
}
