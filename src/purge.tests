import ./count
import ./model
import ./plan_file
import ./source

test "what only an unused symbol uses goes too, and what's hidden stays" {
  before = source.parse("""
    layer spare
    layer rain hidden
    layer pegs
    furniture stool round 300
    furniture peg 10x10
    symbol bar
      place stool on spare
    end
    symbol tent
      place peg on pegs
    end
    place tent on rain
    """)

  expect purge(before) == source.parse("""
    layer rain hidden
    layer pegs
    furniture peg 10x10
    symbol tent
      place peg on pegs
    end
    place tent on rain
    """)

  expect notes(before, purge(before))
    == ["removed the symbol 'stool'", "removed the symbol 'bar'", "removed the layer 'spare'"]
}

test "just the symbols and layers that are reached stay, and the floor is unchanged" (
  recipe: model.Recipe,
) {
  before = recipe.plan()
  after = purge(before)
  reached = model.reached(before.symbols, before.placements)
  expect Set.of(after.symbols.map(symbol => symbol.name))
    == Set.of(reached.map(placement => before.symbols[placement.symbol].name))
  expect Set.of(after.layers.keys()) == model.layers_reached(before.symbols, before.placements)
  for name, spelling in model.contents_by_name(after) {
    expect model.contents_by_name(before)[name] == spelling
  }

  expect model.all_pieces(after) == model.all_pieces(before)
  expect count.furniture(after) == model.counts(before)
  expect plan_file.decode(plan_file.encode(after)) == after
  expect purge(after) == after
}
