// Checks a plan that comes from outside. Text and binary files both come through here.
import bytes { Bytes }
import graph
import ./plan { Name, Placement, Plan, Symbol, Visibility, renumbered }

// A plan that hasn't been checked, and whose symbols may be in any order.
pub data Draft { layers: Map<Name, Visibility>, symbols: List<Symbol>, placements: List<Placement> }

pub Draft is Bytes { is_saved = true }

pub type Flaw =
  | missing_symbol
  | missing_layer(Name)
  | repeated_name(Name)
  | contains_itself(List<Name>)  // Each of these contains the next, and the last is the first.

pub Flaw is Shown {
  fn text(self) -> Text {
    match self {
      :missing_symbol => "it places a symbol that it doesn't define"
      :missing_layer(name) => "it uses the layer '{name}', which it doesn't define"
      :repeated_name(name) => "it has two symbols named '{name}'"
      :contains_itself(chain) => "the symbol '{chain[0]}' contains itself: {chain.join(" > ")}"
    }
  }
}

pub fn Draft.to_plan(take self) -> Plan {
  // A draft that already keeps every rule of a plan is accepted as it is.
  claim if (old self).keeps_the_rules() {
    succeeds
      and identical(result.layers, old @layers)
      and result.symbols == old @symbols
      and result.placements == old @placements
  }

  // Putting the symbols in order changes nothing else.
  claim if succeeds {
    (old self).is_rearranged_as(result.symbols, result.placements)
  }

  claim if succeeds { identical(result.layers, old @layers) }

  @check_references(@placements)
  for symbol in @symbols { @check_references(symbol.body.parts()) }
  if not is_in_order(@symbols) { @put_in_order() }
  check_names(@symbols)

  is_sound = is_in_order(@symbols) and @placements.all(each => each.symbol < @symbols.size)
  if not is_sound { panic("the symbols have been put in order") }
  Plan.new(@layers, @symbols, @placements)
}

pub spec fn Draft.keeps_the_rules(self) -> Bool {
  plan.is_ordered(@symbols)
    and plan.has_distinct_names(@symbols)
    and plan.only_places(@placements, @symbols.size)
    and plan.only_on(@placements, @layers)
    and plan.parts_only_on(@symbols, @layers)
}

// Whether these are the draft's symbols, in any order, and its placements.
pub spec fn Draft.is_rearranged_as(self, symbols: [Symbol], placements: [Placement]) -> Bool {
  symbols.size == @symbols.size
    and place_alike(@symbols, @placements, symbols, placements)
    and every symbol in @symbols {
      any other in symbols { are_alike(@symbols, symbol, symbols, other) }
    }
}

pub spec fn are_alike(symbols: [Symbol], symbol: Symbol, others: [Symbol], other: Symbol) -> Bool {
  other.name == symbol.name and match symbol.body {
    :furniture(_) => other.body == symbol.body
    :group(parts) =>
      other.body is :group(other_parts) and place_alike(symbols, parts, others, other_parts)
  }
}

// One by one, they have the same pose and layers, and place symbols of the same name.
pub spec fn place_alike(
  symbols: [Symbol],
  parts: [Placement],
  others: [Symbol],
  other_parts: [Placement],
) -> Bool {
  other_parts.size == parts.size and every i in 0..parts.size {
    other_parts[i].pose == parts[i].pose
      and other_parts[i].layers == parts[i].layers
      and parts[i].symbol < symbols.size
      and other_parts[i].symbol < others.size
      and others[other_parts[i].symbol].name == symbols[parts[i].symbol].name
  }
}

fn Draft.check_references(self, placements: [Placement]) {
  claim succeeds
    == (plan.only_places(placements, @symbols.size) and plan.only_on(placements, @layers))

  for placement in placements {
    if placement.symbol >= @symbols.size { fail Flaw.missing_symbol }
    for layer in placement.layers {
      if not @layers.has(layer) { fail Flaw.missing_layer(layer) }
    }
  }
}

fn check_names(symbols: [Symbol]) {
  claim succeeds == plan.has_distinct_names(symbols)

  var seen = Set<Name>()
  for symbol in symbols {
    if not seen.add(symbol.name) { fail Flaw.repeated_name(symbol.name) }
  }
}

fn is_in_order(symbols: [Symbol]) -> Bool {
  claim result == plan.is_ordered(symbols)

  every id in 0..symbols.size { symbols[id].body.parts().all(part => part.symbol < id) }
}

// Moves each symbol after those that it's made of, or fails if one contains itself.
fn Draft.put_in_order(edit self) {
  proved require plan.only_on(@placements, @layers), plan.parts_only_on(@symbols, @layers)
  claim plan.only_on(@placements, @layers) and plan.parts_only_on(@symbols, @layers)
  claim if succeeds { (old self).is_rearranged_as(@symbols, @placements) }

  contents = graph.Graph.of(@symbols, (edges, symbol) => {
    for part in symbol.body.parts() { edges.add(part.symbol) }
  })

  order = contents.reverse_toposort() catch cycle {
    chain = cycle.nodes + [cycle.nodes[0]]
    fail Flaw.contains_itself(chain.map(id => @symbols[id].name))
  }

  var new_ids = List<Size?>.filled(@symbols.size, none)
  for new_id, id in order {
    invariant new_ids.size == @symbols.size and every each in 0..new_ids.size {
      if new_ids[each] is some(at) { at < new_id and Int(order[at]) == each }
    }

    new_ids[id] = new_id
  }

  @symbols = order.map(id => Symbol { ..@symbols[id], body: @symbols[id].body.renumbered(new_ids) })
  @placements = renumbered(@placements, new_ids)
}
