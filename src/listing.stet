// Writes a plan as the text that builds it.
import shlex
import ./plan { Placement, Plan, Shape }

// A comment gives each of the plan's own placements its number, counting from 1.
pub fn text(floor: Plan) -> Text {
  var lines = List<Text>()
  for name, visibility in floor.layers {
    lines.push("layer {shlex.quote(name)}{if visibility == :hidden { " hidden" } else { "" }}")
  }

  for symbol in floor.symbols {
    name = shlex.quote(symbol.name)
    match symbol.body {
      :furniture(piece) =>
        lines.push("furniture {name} {size_words(piece.shape)} {shlex.quote(piece.description)}")
      :group(parts) => {
        lines.push("symbol {name}")
        for part in parts { lines.push("  {place_line(floor, part)}") }
        lines.push("end")
      }
    }
  }

  for index, placement in floor.placements {
    lines.push("{place_line(floor, placement)}  # {index + 1}")
  }

  lines.map(line => "{line}\n").join("")
}

fn size_words(shape: Shape) -> Text {
  match shape {
    :rectangle(width, depth) => "{width}x{depth}"
    :round(diameter) => "round {diameter}"
  }
}

fn place_line(floor: Plan, placement: Placement) -> Text {
  pose = placement.pose
  var line = "place {shlex.quote(floor.symbols[placement.symbol].name)} at {pose.x},{pose.y}"
  if pose.is_mirrored { line.add(" mirror") }
  if pose.turns != 0 { line.add(" turn {pose.turns * 90}") }
  for layer in placement.layers { line.add(" on {shlex.quote(layer)}") }
  line
}
