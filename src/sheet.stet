// The furniture count as the setup crew reads it.
import unicode
import ./count
import ./plan { Piece, Plan, Shape }

pub fn text(floor: Plan) -> Text {
  entries = count.furniture(floor).entry_list().sorted_by(entry => row_order(entry.key))

  var rows: List<List<Text>> = [["Count", "Furniture", "Size"]]
  for entry in entries {
    rows.push([entry.value.with_commas(), entry.key.description, size_text(entry.key.shape)])
  }

  var sheet: Text = if entries.is_empty() {
    "No furniture is needed.\n"
  } else {
    unicode.format_table(rows, [:right])
  }

  hidden = floor.layers.keys().filter(layer => floor.layers[layer] == :hidden).sorted()
  if not hidden.is_empty() {
    sheet.add("Hidden layers, not counted: {hidden.join(", ")}\n")
  }

  sheet
}

// What the count's rows are sorted by.
pub fn row_order(piece: Piece) -> (Text, Text, (Int, Int)) {
  (unicode.name_key(piece.description), piece.description, dimensions(piece.shape))
}

fn dimensions(shape: Shape) -> (Int, Int) {
  match shape {
    :rectangle(width, depth) => (width, depth)
    :round(diameter) => (diameter, 0)
  }
}

fn size_text(shape: Shape) -> Text {
  match shape {
    :rectangle(width, depth) => "{width} x {depth} mm"
    :round(diameter) => "{diameter} mm round"
  }
}
