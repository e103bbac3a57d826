// Places one symbol wherever another was placed.
part lemmas/swapping

import ./copying { places }
import ./draft { Draft }
import ./geometry { Frame }
import ./layout { Search, found_among, found_at, found_in, found_on_floor, is_visible, origin }
import ./plan { Placement, Plan, Symbol }

pub data WouldContainItself { old_name: Text, new_name: Text }

pub WouldContainItself is Shown {
  fn text(self) -> Text {
    "'{@new_name}' contains '{@old_name}', so the swap would make it contain itself"
  }
}

pub fn swap_symbol(floor: Plan, old_name: Str, new_name: Str) -> Plan {
  // Wherever the old symbol was placed, the new one is, and nothing else about a placement changes.
  claim if succeeds {
    are_swapped(
      floor.symbols, floor.placements, old_name, new_name, result.symbols, result.placements,
    )
  }

  // Each symbol keeps its name, and the same goes for its parts. No layer's setting changes.
  claim if succeeds {
    has_swapped_symbols(floor.symbols, old_name, new_name, result.symbols)
  }

  claim if succeeds { identical(result.layers, floor.layers) }

  // However the layers are set, the floor loses what came from the old symbol's placements, and
  // gains what the new one holds at those. All other furniture stays as it was.
  claim every search: Search {
    if succeeds {
      found_on_floor(result, search)
        == found_on_floor(floor, search)
          - in_place_of(floor, old_name, old_name, search)
          + in_place_of(floor, old_name, new_name, search)
    }
  } by {
    floor_is_exchanged(floor, result, old_name, new_name, search)
  }

  // A missing name is refused. Otherwise, with nothing to swap, the plan is as it was.
  claim if not (defines(floor, old_name) and defines(floor, new_name)) {
    fails
  } else if old_name == new_name or not is_placed(floor, old_name) {
    succeeds and result == floor
  }

  old_id = floor.id_of(old_name)
  new_id = floor.id_of(new_name)
  symbols = floor.symbols.map(symbol => match symbol.body {
    :furniture(_) => symbol
    :group(parts) => Symbol { ..symbol, body: :group(swapped(parts, old_id, new_id)) }
  })

  // A symbol may now hold one that's defined after it, or even itself, so it's checked as text is.
  placements = swapped(floor.placements, old_id, new_id)
  Draft { layers: floor.layers, symbols, placements }.to_plan() catch flaw {
    if flaw is not :contains_itself(_) { panic("a swap changes no name or layer") }
    fail WouldContainItself { old_name, new_name }
  }
}

// What the symbol `stand_in` would put on the floor if it stood wherever `name` is placed.
pub spec fn in_place_of(floor: Plan, name: Str, stand_in: Str, search: Search) -> Int {
  id = floor.symbols.find_where(symbol => symbol.name == name) else return 0
  stand_in_id = floor.symbols.find_where(symbol => symbol.name == stand_in) else return 0
  exchange = Exchange { symbols: floor.symbols, id, stand_in: stand_in_id, search }
  exchange.found_among(floor.placements, floor.symbols.size, origin())
}

// The same question, by the symbols' ids.
pub spec data Exchange { symbols: List<Symbol>, id: Int, stand_in: Int, search: Search }

// These place only symbols below `end`.
pub spec fn Exchange.found_among(self, placements: [Placement], end: Size, frame: Frame) -> Int {
  decreases (end, 1)

  placements.sum(placement => @found_at(placement, end, frame))
}

pub spec fn Exchange.found_at(self, placement: Placement, end: Size, frame: Frame) -> Int {
  decreases (end, 0)

  if not is_visible(placement.layers, @search.layers) { return 0 }
  inner = frame.around(placement.pose.frame())
  if placement.symbol == @id { return found_in(@symbols, @stand_in, inner, @search) }
  if not placement.symbol < end <= @symbols.size { return 0 }
  :group(parts) = @symbols[placement.symbol].body else return 0
  @found_among(parts, placement.symbol, inner)
}

pub spec fn defines(floor: Plan, name: Str) -> Bool {
  any symbol in floor.symbols { symbol.name == name }
}

// Whether it's placed on the floor or in any symbol, hidden or not.
pub spec fn is_placed(floor: Plan, name: Str) -> Bool {
  any id in 0..floor.symbols.size {
    floor.symbols[id].name == name
      and (places(floor.placements, id)
        or any symbol in floor.symbols { symbol.body is :group(parts) and places(parts, id) })
  }
}

// Symbols go by their names here, since a swap may put them in another order.
pub spec fn are_swapped(
  symbols: [Symbol],
  before: [Placement],
  old_name: Str,
  new_name: Str,
  new_symbols: [Symbol],
  after: [Placement],
) -> Bool {
  after.size == before.size and every i in 0..before.size {
    after[i].pose == before[i].pose
      and after[i].layers == before[i].layers
      and before[i].symbol < symbols.size
      and after[i].symbol < new_symbols.size
      and if symbols[before[i].symbol].name == old_name {
        new_symbols[after[i].symbol].name == new_name
      } else {
        new_symbols[after[i].symbol].name == symbols[before[i].symbol].name
      }
  }
}

pub spec fn has_swapped_symbols(
  before: [Symbol],
  old_name: Str,
  new_name: Str,
  after: [Symbol],
) -> Bool {
  after.size == before.size and every symbol in before {
    any other in after {
      other.name == symbol.name and match symbol.body {
        :furniture(_) => other.body == symbol.body
        :group(parts) => other.body is :group(new_parts)
          and are_swapped(before, parts, old_name, new_name, after, new_parts)
      }
    }
  }
}

fn swapped(placements: [Placement], old_id: Size, new_id: Size) -> List<Placement> {
  placements.map(placement => Placement {
    ..placement,
    symbol: if placement.symbol == old_id { new_id } else { placement.symbol },
  })
}
