import ./model
import ./source

fn list_of(text: Str) -> Text { Room(source.parse(text), 0).list() }

test "the list has a row for each piece, then the hidden layers, and then the overlaps" {
  expect list_of("""
    layer rain hidden
    furniture chair 450x400 Chair
    furniture top round 900 Table
    place top at -12000,0
    place chair at 0,1000000 on rain
    place chair at 7,100000 turn 180
    place chair at -12000,600
    """)
    == """
      Piece       X       Y  Faces  Furniture  Size
          1       7  100000  down   Chair      450 x 400 mm
          2  -12000     600  up     Chair      450 x 400 mm
          3  -12000       0  -      Table      900 mm round
      Hidden layers, not counted: rain
      Overlapping pieces: 2, 3

      """
}

test "with no pieces, the list says what the count does" {
  expect list_of("") == "No furniture is needed.\n"
  expect list_of("layer rain hidden\nfurniture tent 9x9\nplace tent on rain")
    == "No furniture is needed.\nHidden layers, not counted: rain\n"
}

test "a number above 999 has no comma, which would read as two numbers" {
  lines = list_of("furniture a 1x1\n{"place a\n".repeat(1001)}").lines().map(line => copy line)
  expect lines[1000] == " 1000  0  0  up     a          1 x 1 mm"
  expect lines[1002].ends_with(" 998, 999, 1000, 1001")
}

// Which way the piece's own y axis points, as a position in up, left, down, right.
fn direction(standing: model.Standing) -> Int {
  [(0, 1), (-1, 0), (0, -1), (1, 0)].find((standing.matrix.xy, standing.matrix.yy))
    else panic("turns are quarter turns")
}

type Little = Int where 0 <= it <= 4

test "the list is the model's" (recipe: model.Recipe, allowance: Little) {
  floor = recipe.plan()
  wanted = model.visible_pieces(floor).sorted_by(one => {
    is_rectangle = one.piece.shape is :rectangle(_, _)
    (one.piece.description, is_rectangle, -one.matrix.dy, one.matrix.dx, direction(one))
  })

  var lines: List<Text> = [
    if wanted.is_empty() { "No furniture is needed." } else { "Piece X Y Faces Furniture Size" },
  ]
  for at, one in wanted {
    (faces, size) = match one.piece.shape {
      :rectangle(_, _) => (["up", "left", "down", "right"][direction(one)], "4 x 5 mm")
      :round(_) => ("-", "4 mm round")
    }

    lines.push("{at + 1} {one.matrix.dx} {one.matrix.dy} {faces} {one.piece.description} {size}")
  }

  hidden = ["a", "b"].filter(layer => floor.layers[layer] == :hidden)
  if not hidden.is_empty() {
    lines.push("Hidden layers, not counted: {hidden.join(", ")}")
  }

  var numbers = List<Text>()
  for at, overlaps in model.overlapping(wanted, allowance) {
    if overlaps { numbers.push("{at + 1}") }
  }

  if not numbers.is_empty() { lines.push("Overlapping pieces: {numbers.join(", ")}") }
  expect Room(floor, allowance).list().lines().map(line => line.words().list().join(" ")) == lines
}
