// Hides and shows a plan's layers.
import ./layout { needed, search_for }
import ./plan { Name, Piece, Plan, Visibility }

pub data NoSuchLayer { name: Name }

pub NoSuchLayer is Shown {
  fn text(self) -> Text { "there's no layer named '{@name}'" }
}

pub fn set(floor: Plan, names: [Name], visibility: Visibility) -> Plan {
  claim never panics

  // It's refused just when a name isn't one of the plan's layers.
  claim succeeds == every name in names { floor.layers.has(name) }

  // The named layers get the setting, and nothing else changes.
  claim if succeeds {
    every name: Name {
      result.layers.get(name) == if names.has(name) { visibility } else { floor.layers.get(name) }
    }
  }

  claim if succeeds {
    result.symbols == floor.symbols and result.placements == floor.placements
  }

  // Hiding never adds to the crew's count, and showing never takes from it.
  claim every piece: Piece {
    if succeeds and visibility == :hidden { needed(result, piece) <= needed(floor, piece) }
  } by {
    layout.hiding_adds_nothing(floor, search_for(result, piece), search_for(floor, piece))
  }

  claim every piece: Piece {
    if succeeds and visibility == :shown { needed(result, piece) >= needed(floor, piece) }
  } by {
    layout.hiding_adds_nothing(floor, search_for(floor, piece), search_for(result, piece))
  }

  var settings = copy floor.layers
  for name in names {
    if not settings.has(name) { fail NoSuchLayer { name } }
    settings[name] = visibility
  }

  Plan.new(settings, floor.symbols, floor.placements)
}
