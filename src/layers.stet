// Hides and shows a plan's layers.
import ./plan { Name, Plan, Visibility }

pub data NoSuchLayer { name: Name }

pub NoSuchLayer is Shown {
  fn text(self) -> Text { "there's no layer named '{@name}'" }
}

pub fn set(floor: Plan, names: [Name], visibility: Visibility) -> Plan {
  var settings = copy floor.layers
  for name in names {
    if not settings.has(name) { fail NoSuchLayer { name } }
    settings[name] = visibility
  }

  Plan.new(settings, floor.symbols, floor.placements)
}
