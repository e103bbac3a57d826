import ./count
import ./explode
import ./model
import ./samples { doublings }
import ./source

fn placing(lines: Str) -> List<PlacedPiece> {
  numbered(source.parse("layer off hidden\nfurniture chair 450x450\n{lines}"))
}

fn spots(lines: Str) -> List<(Int, Int, Facing?)> {
  placing(lines).map(placed => (placed.pose.x, placed.pose.y, placed.facing()))
}

test "a mirror swaps left and right, before its placement's turn" {
  turned = "symbol s\nplace chair at 10,0 turn 90\nend\n"
  expect spots("{turned}place s") == [(10, 0, :left)]
  expect spots("{turned}place s mirror") == [(-10, 0, :right)]
  expect spots("{turned}place s mirror turn 90") == [(0, -10, :up)]
  expect spots("place chair mirror turn 90") == [(0, 0, :left)]
  expect spots("furniture top round 9\nplace top turn 90") == [(0, 0, none)]
}

test "pieces are numbered by row, then downward, then rightward, then by the way they face" {
  lines = """
    furniture top round 900 Table
    furniture seat 450x450 chair
    place top at 0,99
    place chair at 5,0 turn 270
    place seat at 5,0 turn 180
    place chair at 5,0 mirror
    place chair at 5,0 turn 90
    place seat at 5,0
    place chair at -5,0 turn 270
    place chair at 9,1
    """
  expect spots(lines) == [
    (9, 1, :up),
    (-5, 0, :right),
    (5, 0, :up),
    (5, 0, :up),
    (5, 0, :left),
    (5, 0, :down),
    (5, 0, :right),
    (0, 99, none),
  ]
}

test "10000 pieces are numbered, and one more is refused" {
  most = "symbol s\n{"place chair\n".repeat(100)}end\n{"place s\n".repeat(100)}"
  expect placing("{most}place chair on off").size == 10_000
  expect placing("{most}place chair") fails Refusal.too_many
  expect placing("{most}place chair at 2000000,0") fails Refusal.too_many
}

test "billions of pieces are refused, and billions of empty or hidden symbols are passed over" {
  expect placing("{doublings("place chair", 70)}place s{each(40, 70)}") fails Refusal.too_many
  expect placing("{doublings("place chair", 70)}place s70 on off\nplace s1").size == 2
  expect placing("{doublings(each("", "place chair on off"), 62)}place s62\nplace chair").size == 1
}

test "a piece may reach the limit, but not half a millimeter past it" {
  sign = each("", "-")
  odd = "furniture odd 451x3\nfurniture ring round 3\n"
  expect placing("place chair at {sign}999775,{sign}999775").size == 1
  expect placing("{odd}place odd at {sign}999774,{sign}999998").size == 1
  expect placing("{odd}place odd at {sign}999998,{sign}999774 turn 90").size == 1
  expect placing("{odd}place ring at {sign}999998,{sign}999998").size == 1
  for line in [
    "odd at {sign}999775,0",
    "odd at 0,{sign}999999",
    "odd at 0,{sign}999775 turn 270",
    "ring at {sign}999999,0",
    "ring at 0,{sign}999999",
  ] {
    expect placing("{odd}place {line}") fails Refusal.too_far
    expect placing("{odd}place {line} on off").is_empty()
  }
}

test "only where a piece ends up matters, however large the numbers on the way" {
  far = Int.max_value()
  out = "symbol a\nplace chair at {far},7\n{each("", "place chair at {far},7")}\nend\n"
    + "symbol b\nplace a at {far},0\nend\nsymbol c\nplace b at -{far},0\nend\n"
  expect spots("{out}place c at -{far},0")[0] == (0, 7, :up)
  expect placing("{out}place b") fails Refusal.too_far
  expect placing("place chair at 0,{Int.min_value()}") fails Refusal.too_far
  expect placing("furniture field {far}x1\nplace field at {far},0") fails Refusal.too_far
}

test "the pieces are the model's and the count's, each once and where it stands" (
  recipe: model.Recipe,
) {
  floor = recipe.plan()
  found = numbered(floor).map(placed => (placed.piece, model.matrix_of(placed.pose)))
  wanted = model.visible_pieces(floor).map(standing => (standing.piece, standing.matrix))
  expect found.size == wanted.size
  for one in wanted {
    expect found.count(other => other == one) == wanted.count(other => other == one)
  }

  for piece, number in count.furniture(floor) {
    expect found.count(one => one.0 == piece) == number
  }
}

test "breaking up placements changes no piece's number" (recipe: model.Recipe) {
  var floor = recipe.plan()
  before = numbered(floor)
  while floor.placements.find_where(each => floor.symbols[each.symbol].body is :group(_))
      is some(at) {
    floor = explode.explode(floor, at + 1)
    expect numbered(floor) == before
  }
}
