import ./draft { Draft }
import ./geometry { Pose }
import ./model
import ./plan { Name, Piece, Symbol, Visibility }
import ./source

test "a listing builds the same plan again" (recipe: model.Recipe) {
  expect source.parse(text(recipe.plan())) == recipe.plan()
}

fn plan_named(name: Name, shape: Shape, pose: Pose) -> Plan {
  Draft {
    layers: Map.of_pairs([(name, Visibility.hidden)]),
    symbols: [Symbol { name, body: :furniture(Piece { description: name, shape }) }],
    placements: [Placement { symbol: 0, pose, layers: [name] }],
  }.to_plan()
}

test "any name, size and pose survives a listing" (name: Name, shape: Shape, pose: Pose) {
  floor = plan_named(name, shape, pose)
  expect source.parse(text(floor)) == floor
}

test "so do names that look like keywords, comments or quotes" {
  name: Name = each("end", "round", "hidden", "on", "#1", "bride's \"table\"", " a\\", "Café")
  floor = plan_named(name, :rectangle(1, 2), Pose {})
  expect source.parse(text(floor)) == floor
}
