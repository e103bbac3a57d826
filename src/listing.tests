import random
import ./draft { Draft }
import ./geometry { Pose }
import ./model
import ./plan { Name, Piece, Symbol, Visibility }
import ./source

test "a listing builds the same plan again" (recipe: model.Recipe) {
  expect source.parse(text(recipe.plan())) == recipe.plan()
}

test "its definitions can come in any order, and nothing moves" (recipe: model.Recipe, seed: u64) {
  floor = recipe.plan()
  var blocks = List<Text>(), placed = ""
  for line in text(floor).lines() {
    if line.starts_with("place") {
      placed.add("{line}\n")
    } else if line.starts_with(" ") or line == "end" {
      blocks[blocks.size - 1].add("{line}\n")
    } else {
      blocks.push("{line}\n")
    }
  }

  var rng = random.new(seed)
  rng.shuffle(edit blocks)
  shuffled = source.parse(placed + blocks.join(""))
  expect model.all_pieces(shuffled) == model.all_pieces(floor)
  expect shuffled.layers == floor.layers
  expect model.contents_by_name(shuffled) == model.contents_by_name(floor)
}

fn plan_named(name: Name, shape: Shape, pose: Pose) -> Plan {
  Draft {
    layers: Map.of_pairs([(name, Visibility.hidden)]),
    symbols: [Symbol { name, body: :furniture(Piece { description: name, shape }) }],
    placements: [Placement { symbol: 0, pose, layers: [name] }],
  }.to_plan()
}

test "any name, size and pose survives a listing" (name: Name, shape: Shape, pose: Pose) {
  floor = plan_named(name, shape, pose)
  expect source.parse(text(floor)) == floor
}

test "so do names that look like keywords, comments or quotes" {
  name: Name = each("end", "round", "hidden", "on", "#1", "bride's \"table\"", " a\\", "Café")
  floor = plan_named(name, :rectangle(1, 2), Pose {})
  expect source.parse(text(floor)) == floor
}
