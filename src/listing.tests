import random
import ./draft { Draft }
import ./geometry { Pose }
import ./model
import ./plan { Name, Piece, Symbol, Visibility }
import ./source

test "a listing builds the same plan again" (recipe: model.Recipe) {
  expect source.parse(text(recipe.plan())) == recipe.plan()
}

test "its definitions can come in any order, and nothing moves" (recipe: model.Recipe, seed: u64) {
  floor = recipe.plan()
  var blocks = List<Text>(), placed = ""
  for line in text(floor).lines() {
    if line.starts_with("place") {
      placed.add("{line}\n")
    } else if line.starts_with(" ") or line == "end" {
      blocks[blocks.size - 1].add("{line}\n")
    } else {
      blocks.push("{line}\n")
    }
  }

  var rng = random.new(seed)
  rng.shuffle(edit blocks)
  shuffled = source.parse(placed + blocks.join(""))
  expect model.all_pieces(shuffled) == model.all_pieces(floor)
  expect shuffled.layers == floor.layers
  expect model.contents_by_name(shuffled) == model.contents_by_name(floor)
}

// Every line break that Unicode has.
table Ending          | text: Str {
  lf                  | "\n"
  cr_lf               | "\r\n"
  cr                  | "\r"
  vertical_tab        | "\u{b}"
  form_feed           | "\u{c}"
  next_line           | "\u{85}"
  line_separator      | "\u{2028}"
  paragraph_separator | "\u{2029}"
}

test "however a line ends, the text is read in full or refused" (
  recipe: model.Recipe,
  at: Size,
  has_comment: Bool,
) {
  ending = each(Ending.all)
  lines =
    text(recipe.plan()).lines().map(line => "{line}{if has_comment { " # note" } else { "" }}")
  split = at % lines.size + 1
  written = lines[..split].join("\n") + ending.text + lines[split..].join("\n")
  read = source.parse(written) catch source.Mistake(mistake) {
    expect ending is not :lf | :cr_lf and mistake.line == split
    return
  }

  expect read == recipe.plan()
}

fn plan_named(name: Name, shape: Shape, pose: Pose) -> Plan {
  Draft {
    layers: Map.of_pairs([(name, Visibility.hidden)]),
    symbols: [Symbol { name, body: :furniture(Piece { description: name, shape }) }],
    placements: [Placement { symbol: 0, pose, layers: [name] }],
  }.to_plan()
}

test "any name, size and pose survives a listing" (name: Name, shape: Shape, pose: Pose) {
  floor = plan_named(name, shape, pose)
  expect source.parse(text(floor)) == floor
}

test "so do names that look like keywords, comments or quotes" {
  name: Name = each("end", "round", "hidden", "on", "#1", "bride's \"table\"", " a\\", "Café")
  floor = plan_named(name, :rectangle(1, 2), Pose {})
  expect source.parse(text(floor)) == floor
}
