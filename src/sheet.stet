// The furniture count as the setup crew reads it.
import unicode
import ./count
import ./plan { Piece, Plan, Shape }

pub fn text(floor: Plan) -> Text {
  entries = count.furniture(floor).entry_list().sorted_by(entry => row_order(entry.key))

  var rows: List<List<Text>> = [["Count", "Furniture", "Size"]]
  for entry in entries {
    rows.push([entry.value.with_commas(), entry.key.description, size_text(entry.key.shape)])
  }

  laid_out(rows, [:right], hidden_line(floor))
}

pub const nothing_needed = "No furniture is needed."

// A table of the furniture, whose first row is its heading, and then the line on hidden layers.
pub fn laid_out(rows: [List<Text>], alignments: [unicode.Align], hidden: Text?) -> Text {
  var sheet: Text = if rows.size > 1 {
    unicode.format_table(rows, alignments)
  } else {
    "{nothing_needed}\n"
  }

  if hidden is some(line) { sheet.add("{line}\n") }
  sheet
}

pub fn hidden_line(floor: Plan) -> Text? {
  hidden = floor.layers.keys().filter(layer => floor.layers[layer] == :hidden).sorted()
  if hidden.is_empty() { none } else { "Hidden layers, not counted: {hidden.join(", ")}" }
}

// What the count's rows are sorted by.
pub fn row_order(piece: Piece) -> (Text, Text, (Int, Int)) {
  (unicode.name_key(piece.description), piece.description, dimensions(piece.shape))
}

fn dimensions(shape: Shape) -> (Int, Int) {
  match shape {
    :rectangle(width, depth) => (width, depth)
    :round(diameter) => (diameter, 0)
  }
}

pub fn size_text(shape: Shape) -> Text {
  match shape {
    :rectangle(width, depth) => "{width} x {depth} mm"
    :round(diameter) => "{diameter} mm round"
  }
}
