// Hides and shows a plan's layers.
import ./plan { Name, Plan, Visibility }

pub data NoSuchLayer { name: Name }

pub NoSuchLayer is Shown {
  fn text(self) -> Text { "there's no layer named '{@name}'" }
}

pub fn set(floor: Plan, names: [Name], visibility: Visibility) -> Plan {
  // It's refused just when a name isn't one of the plan's layers.
  claim succeeds == every name in names { floor.layers.has(name) }

  // The named layers get the setting, and nothing else changes.
  claim if succeeds {
    every name: Name {
      result.layers.get(name) == if names.has(name) { visibility } else { floor.layers.get(name) }
    }
  }

  claim if succeeds {
    result.symbols == floor.symbols and result.placements == floor.placements
  }

  var settings = copy floor.layers
  for name in names {
    if not settings.has(name) { fail NoSuchLayer { name } }
    settings[name] = visibility
  }

  Plan.new(settings, floor.symbols, floor.placements)
}
