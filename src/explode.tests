import ./model
import ./source

const definitions = """
  layer dinner
  layer extra hidden
  furniture chair 450x450
  symbol pair
    place chair at 10,0 turn 90
    place chair at 20,0 on extra
  end
  symbol row
    place pair at 0,5
  end
  symbol nothing
  end

  """

fn placing(lines: Str) -> Plan { source.parse("{definitions}{lines}") }

test "the parts take the placement's position in the list, its pose and its layers" {
  expect explode(placing("place row\nplace pair at 100,200 mirror on dinner\nplace chair"), 2)
    == placing("""
      place row
      place chair at 90,200 mirror turn 270 on dinner
      place chair at 80,200 mirror on dinner on extra
      place chair
      """)
}

test "one level is broken at a time, and an empty symbol leaves nothing" {
  expect explode(placing("place row turn 90"), 1) == placing("place pair at -5,0 turn 90")
  expect explode(placing("place nothing"), 1) == placing("")
}

test "what can't be broken up is refused" {
  expect explode(placing("place row"), each(Int.min_value(), 0, 2)) fails Refusal.no_such_placement(
    _,
    1,
  )
  expect explode(placing("place chair"), 1) fails Refusal.single_piece("chair")
  expect explode(placing("place pair at {Int.max_value()},0"), 1) fails nesting.TooFar {}
}

test "breaking up everything, a step at a time, never moves a piece" (recipe: model.Recipe) {
  original = recipe.plan()
  var floor = copy original
  while floor.placements.find_where(each => floor.symbols[each.symbol].body is :group(_))
      is some(at) {
    floor = explode(floor, at + 1)
    expect model.all_pieces(floor) == model.all_pieces(original)
    expect count.furniture(floor) == model.counts(original)
  }

  expect floor.placements.size == model.all_pieces(original).size
}
