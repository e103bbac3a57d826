// Adds, hides and shows a plan's layers.
import ./layout { Search, found_on_floor, needed, search_for }
import ./plan { Name, Piece, Plan, Visibility }

pub data NoSuchLayer { name: Name }

pub NoSuchLayer is Shown {
  fn text(self) -> Text { "there's no layer named '{@name}'" }
}

pub fn add(floor: Plan, names: [Name]) -> Plan {
  claim never panics

  // A named layer that's new is shown. Every other layer is as it was.
  claim every name: Name {
    result.layers.get(name)
      == if names.has(name) and not floor.layers.has(name) {
        Visibility.shown
      } else {
        floor.layers.get(name)
      }
  }

  claim result.symbols == floor.symbols and result.placements == floor.placements

  // Nothing moves, however the layers are set, and the crew's count is the same.
  claim every search: Search {
    found_on_floor(result, search) == found_on_floor(floor, search)
  }

  claim every piece: Piece { needed(result, piece) == needed(floor, piece) } by {
    layout.other_layers_are_ignored(floor, search_for(result, piece), search_for(floor, piece))
  }

  var settings = copy floor.layers
  for name in names {
    if not settings.has(name) { settings[name] = :shown }
  }

  Plan.new(settings, floor.symbols, floor.placements)
}

pub fn set(floor: Plan, names: [Name], visibility: Visibility) -> Plan {
  claim never panics

  // It's refused just when a name isn't one of the plan's layers.
  claim succeeds == every name in names { floor.layers.has(name) }

  // The named layers get the setting, and nothing else changes.
  claim if succeeds {
    every name: Name {
      result.layers.get(name) == if names.has(name) { visibility } else { floor.layers.get(name) }
    }
  }

  claim if succeeds {
    result.symbols == floor.symbols and result.placements == floor.placements
  }

  // Hiding never adds to the crew's count, and showing never takes from it.
  claim every piece: Piece {
    if succeeds and visibility == :hidden { needed(result, piece) <= needed(floor, piece) }
  } by {
    layout.hiding_adds_nothing(floor, search_for(result, piece), search_for(floor, piece))
  }

  claim every piece: Piece {
    if succeeds and visibility == :shown { needed(result, piece) >= needed(floor, piece) }
  } by {
    layout.hiding_adds_nothing(floor, search_for(floor, piece), search_for(result, piece))
  }

  var settings = copy floor.layers
  for name in names {
    if not settings.has(name) { fail NoSuchLayer { name } }
    settings[name] = visibility
  }

  Plan.new(settings, floor.symbols, floor.placements)
}
