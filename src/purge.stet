// Removes the definitions that a plan doesn't use.
import ./contents
import ./copying
import ./layout { Search, found_among, found_on_floor, needed, origin, search_for }
import ./plan { Name, Piece, Placement, Plan, Symbol, Visibility }

pub fn purge(floor: Plan) -> Plan {
  claim never panics

  // Nothing moves, appears or disappears, however the layers are set.
  claim every search: Search {
    found_on_floor(result, search) == found_on_floor(floor, search)
  }

  // Each placement keeps its number, its pose, its layers and its symbol's full contents.
  claim result.placements.size == floor.placements.size and every i, placement in floor.placements {
    contents.are_partners(floor.symbols, placement, result.symbols, result.placements[i])
  }

  // A layer that stays keeps its setting.
  claim every name: Name {
    if result.layers.has(name) { result.layers.get(name) == floor.layers.get(name) }
  }

  // The crew's count is the same, so nothing that was hidden is counted now.
  claim every piece: Piece { needed(result, piece) == needed(floor, piece) } by {
    layout.other_layers_are_ignored(result, search_for(result, piece), search_for(floor, piece))
  }

  is_used = copying.used_by(floor.symbols, floor.placements)
  in_use = copying.layers_used_by(floor.symbols, is_used, floor.placements)
  var layers = copy floor.layers
  layers.retain((name, _) => in_use.has(name))
  proof copying.defines_those_used(floor.symbols, is_used, layers)

  var kept = List<Symbol>(), new_ids = List<Size?>.filled(floor.symbols.size, none)
  for id, symbol in floor.symbols {
    invariant plan.parts_only_on(kept, layers) and copying.have_new_ids(is_used, new_ids, id)
    invariant every each in kept {
      every later in id..floor.symbols.size { each.name != floor.symbols[later].name }
    }

    if is_used[id] {
      copying.copy_symbol(floor.symbols, id, symbol.name, edit kept, edit new_ids)
    }
  }

  placements = plan.renumbered(floor.placements, new_ids)
  prove every search: Search {
    found_among(kept, placements, origin(), search) == found_on_floor(floor, search)
  } by {
    copying.renumbered_stay_put(
      floor.symbols,
      floor.placements,
      new_ids,
      kept,
      placements,
      origin(),
      search,
    )
  }

  Plan.new(layers, kept, placements)
}

// Says what a purge took out.
pub fn notes(before: Plan, after: Plan) -> List<Text> {
  kept = Set.of(after.symbols.map(symbol => symbol.name))
  symbols = before.symbols.map(symbol => symbol.name).filter(name => not kept.has(name))
  layers = before.layers.keys().filter(name => not after.layers.has(name))
  symbols.map(name => "removed the symbol '{name}'")
    + layers.map(name => "removed the layer '{name}'")
}
