// Breaks a placement into its parts.
import ./count
import ./layout { Search, found_among, found_on_floor, origin }
import ./nesting
import ./plan { Name, Piece, Plan }

pub type Refusal = no_such_placement(number: Int, size: Size) | single_piece(Name)

pub Refusal is Shown {
  fn text(self) -> Text {
    match self {
      :no_such_placement(number, size) =>
        "there's no placement {number}: the plan has {size.with_noun("placement", "placements")}"
      :single_piece(name) => "'{name}' is a single piece of furniture, so it has no parts"
    }
  }
}

// Replaces the placement that has this number, counting from 1, with its symbol's parts.
pub fn explode(floor: Plan, number: Int) -> Plan {
  claim never panics

  // Nothing moves, appears or disappears, however the layers are set.
  claim if succeeds {
    every search: Search {
      found_on_floor(result, search) == found_on_floor(floor, search)
    }
  }

  claim if succeeds {
    identical(result.layers, floor.layers) and result.symbols == floor.symbols
  }

  // A placement that has parts is refused only if one of them would be out of range. They take its
  // place in the list, and the other placements stay as they are.
  claim if 1 <= number <= floor.placements.size
      and floor.symbols[floor.placements[number - 1].symbol].body is :group(inner) {
    if succeeds {
      result.placements.size == floor.placements.size - 1 + inner.size
        and result.placements[..number - 1] == floor.placements[..number - 1]
        and result.placements[number - 1 + inner.size..] == floor.placements[number..]
    } else {
      nesting.any_out_of_range(inner, floor.placements[number - 1].pose)
    }
  } else {
    fails
  }

  if not 1 <= number <= floor.placements.size {
    fail Refusal.no_such_placement(number, floor.placements.size)
  }

  earlier = floor.placements[..number - 1]
  whole = floor.placements[number - 1]
  later = floor.placements[number..]
  symbol = floor.symbols[whole.symbol]
  :group(parts) = symbol.body else fail Refusal.single_piece(symbol.name)
  loose = nesting.lift(parts, whole.pose, whole.layers)

  prove every search: Search {
    found_among(floor.symbols, earlier + loose + later, origin(), search)
      == found_on_floor(floor, search)
  } by {
    nesting.lifted_stay_put(floor.symbols, parts, whole.pose, whole.layers, loose, search)
    layout.open_group(floor.symbols, whole.symbol, parts, whole.pose.frame(), search)
  }

  Plan.new(floor.layers, floor.symbols, earlier + loose + later)
}

// The crew's count is the same before and after.
pub proof fn keeps_the_count(floor: Plan, number: Int, piece: Piece) {
  claim if explode(floor, number) returns exploded
      and count.furniture(floor) returns before
      and count.furniture(exploded) returns after {
    (after.get(piece) else 0) == (before.get(piece) else 0)
  }
}
