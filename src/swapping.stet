// Places one symbol wherever another was placed.
import ./draft { Draft }
import ./plan { Placement, Plan, Symbol }

pub type Refusal = no_such_symbol(Text) | would_contain_itself(old_name: Text, new_name: Text)

pub Refusal is Shown {
  fn text(self) -> Text {
    match self {
      :no_such_symbol(name) => "there's no symbol named '{name}'"
      :would_contain_itself(old_name, new_name) =>
        "'{new_name}' contains '{old_name}', so the swap would make it contain itself"
    }
  }
}

pub fn swap_symbol(floor: Plan, old_name: Str, new_name: Str) -> Plan {
  old_id = id_of(floor, old_name)
  new_id = id_of(floor, new_name)
  symbols = floor.symbols.map(symbol => match symbol.body {
    :furniture(_) => symbol
    :group(parts) => Symbol { ..symbol, body: :group(swapped(parts, old_id, new_id)) }
  })

  // A symbol may now hold one that's defined after it, or even itself, so it's checked as text is.
  placements = swapped(floor.placements, old_id, new_id)
  Draft { layers: floor.layers, symbols, placements }.to_plan() catch flaw {
    if flaw is not :contains_itself(_) { panic("a swap changes no name or layer") }
    fail Refusal.would_contain_itself(old_name, new_name)
  }
}

fn id_of(floor: Plan, name: Str) -> Size {
  floor.symbols.find_where(symbol => symbol.name == name) else fail Refusal.no_such_symbol(name)
}

fn swapped(placements: [Placement], old_id: Size, new_id: Size) -> List<Placement> {
  placements.map(placement => Placement {
    ..placement,
    symbol: if placement.symbol == old_id { new_id } else { placement.symbol },
  })
}
