import ./count
import ./draft { Draft }
import ./layers { add }
import ./model
import ./plan { NoSuchSymbol }
import ./plan_file
import ./purge
import ./source

// A plan that places a row of one table, which has one chair of this size.
fn banquet(chair_size: Str) -> Plan {
  source.parse("""
    furniture chair {chair_size} Chair
    symbol table
      place chair at 0,900
    end
    symbol row
      place table
    end
    place row
    """)
}

fn names_in(floor: Plan) -> List<Name> { floor.symbols.map(symbol => symbol.name) }

test "matching symbols are stored once" {
  merged = merge(banquet("450x450"), banquet("450x450"), Request {})
  expect merged.floor.symbols == banquet("450x450").symbols
  expect merged.floor.placements.size == 2
  expect merged.notes[0] == "merged 'chair' with the matching 'chair'"
}

test "a different chair renames all that contains it, and only once" {
  first = merge(banquet("450x450"), banquet("400x400"), Request {})
  expect first.notes
    == ["renamed 'chair' to 'chair-2'", "renamed 'table' to 'table-2'", "renamed 'row' to 'row-2'"]

  second = merge(first.floor, banquet("400x400"), Request {})
  expect second.floor.symbols == first.floor.symbols
  expect second.notes[2] == "merged 'row' with the matching 'row-2'"
}

test "a new name is one that neither plan has" {
  ours = source.parse("furniture c 1x1\nfurniture c-2 2x2")
  theirs = source.parse("furniture c 3x3\nfurniture c-3 4x4\nplace c\nplace c-3")
  expect names_in(merge(ours, theirs, Request {}).floor) == ["c", "c-2", "c-4", "c-3"]
}

const gold_seats = "furniture guest 1x1 Gold\nfurniture vip 1x1 Gold\nplace guest\nplace vip\n"

test "a new group's part is the symbol that an earlier import renamed" {
  theirs = source.parse("{gold_seats}symbol dais\nplace vip\nend")
  once = merge(source.parse("furniture guest 1x1\nfurniture vip 1x1"), theirs, Request {}).floor
  symbols = merge(once, theirs, Request { symbol: "dais" }).floor.symbols
  expect symbols[4].body.parts().map(part => symbols[part.symbol].name) == ["vip-2"]
}

test "two symbols of one file can both merge with one of ours" {
  merged = merge(source.parse("furniture chair 1x1 Gold"), source.parse(gold_seats), Request {})
  expect merged.notes
    == ["merged 'guest' with the matching 'chair'", "merged 'vip' with the matching 'chair'"]
}

test "one symbol can be placed, and brings only what it needs" {
  request = Request { symbol: "table", pose: Pose { x: 5, turns: 1 }, layers: ["late"] }
  expect merge(source.parse("layer late"), banquet("1x1"), request).floor == source.parse("""
    layer late
    furniture chair 1x1 Chair
    symbol table
      place chair at 0,900
    end
    place table at 5,0 turn 90 on late
    """)

  expect merge(banquet("1x1"), banquet("1x1"), Request { symbol: "sofa" }) fails NoSuchSymbol {
    name: "sofa",
  }
}

test "our layers keep their settings, and new ones bring theirs" {
  theirs = source.parse("""
    layer rain hidden
    layer band hidden
    layer unused
    furniture peg 1x1
    symbol tent
      place peg on rain
    end
    place tent on band
    """)

  merged = merge(source.parse("layer rain"), theirs, Request {})
  expect merged.floor.layers == source.parse("layer rain\nlayer band hidden").layers
  expect merged.notes == [
    "added the layer 'band', which is hidden",
    "the layer 'rain' stays shown, though it's hidden in the other plan",
  ]
}

test "a layer has to be one that either plan defines, even if nothing would be placed" {
  theirs = source.parse("layer band hidden\nfurniture peg 1x1\n{each("place peg", "")}")
  request = Request { symbol: each(none, some(Name("peg"))), layers: ["band", "rain", "rian"] }
  expect merge(source.parse("layer rain"), theirs, request) fails NoSuchLayer { name: "rian" }
}

test "a layer that only the other plan defines comes with its setting, though unused there" {
  theirs = source.parse("layer band {each("hidden", "")}\nfurniture peg 1x1\nplace peg")
  expect merge(source.parse(""), theirs, Request { layers: ["band"] }).floor.layers == theirs.layers
}

fn spelled(pieces: [model.Standing]) -> List<Text> { pieces.map(piece => "{piece}").sorted() }

test "an import adds just the other plan's pieces, and a second adds no symbols" (
  a: model.Recipe,
  b: model.Recipe,
  outer: model.PartRecipe,
) {
  ours = each(a.plan(), source.parse(""))
  theirs = each(b, model.Recipe { ..a, first_name: b.first_name }).plan()
  request = Request { pose: outer.pose(), layers: outer.layer_names() }
  merged = merge(ours, theirs, request).floor

  added =
    model.flatten(theirs.symbols, theirs.placements, model.matrix_of(request.pose), request.layers)
  expect spelled(model.all_pieces(merged)) == spelled(model.all_pieces(ours) + added)
  expect count.furniture(merged) == model.counts(merged)
  expect plan_file.decode(plan_file.encode(merged)) == merged
  expect merge(merged, theirs, request).floor.symbols == merged.symbols
}

test "importing an arrangement again places the same symbols, and defines none" (
  a: model.Recipe,
  b: model.Recipe,
  choice: model.Choice,
) {
  // Each of their symbols has a twin, and each is placed. Many of the names clash with ours.
  drawn = b.plan().symbols
  symbols = drawn + drawn.map(symbol => Symbol { ..symbol, name: "{symbol.name}-{choice + 4}" })
  placements = List.filled_by(symbols.size, symbol => Placement { symbol })
  theirs = Draft { layers: b.plan().layers, symbols, placements }.to_plan()
  ours = each(a.plan(), purge.purge(a.plan()), source.parse(""))
  request = Request { symbol: each(none, some(symbols[choice % symbols.size].name)) }

  once = merge(ours, theirs, request).floor
  twice = merge(once, theirs, request).floor
  expect twice.placements[once.placements.size..] == once.placements[ours.placements.size..]
  expect twice.symbols == once.symbols
}

test "an import brings just the symbols and layers that it needs, under the right names" (
  a: model.Recipe,
  b: model.Recipe,
  outer: model.PartRecipe,
) {
  // A purged plan often lacks a layer that the other has, and only ours ever has `late`.
  ours = each(a.plan(), purge.purge(a.plan()), add(a.plan(), ["late"]))
  theirs = b.plan()
  asked: Size? = each(none, some(outer.symbol % theirs.symbols.size))
  layers: List<Name> = each(outer.layer_names(), ["late"])
  request = Request { symbol: asked.map(id => theirs.symbols[id].name), pose: outer.pose(), layers }
  if layers.has("late") and not ours.layers.has("late") {
    expect merge(ours, theirs, request) fails NoSuchLayer { name: "late" }
    return
  }

  merged = merge(ours, theirs, request).floor

  chosen: List<Placement> = if asked is some(symbol) {
    [Placement { symbol }]
  } else {
    theirs.placements
  }

  added = model.flatten(theirs.symbols, chosen, model.matrix_of(request.pose), layers)
  expect spelled(model.all_pieces(merged)) == spelled(model.all_pieces(ours) + added)

  var settings = copy ours.layers
  wanted = model.layers_reached(theirs.symbols, chosen).keys()
  for layer in if chosen.is_empty() { wanted } else { wanted + layers } {
    if not settings.has(layer) { settings[layer] = theirs.layers[layer] }
  }

  expect merged.layers == settings

  var names = names_in(ours), all_contents = contents_in(ours)
  reached = model.reached(theirs.symbols, chosen).map(placement => placement.symbol)
  for id, symbol in theirs.symbols {
    spelling = model.spelled_out(theirs.symbols, id)
    if not reached.has(id) or contents_in(ours).has(spelling) { continue }
    numbered = List.filled_by(12, n => Name("{symbol.name}-{n + 2}"))
    free = numbered.filter(name => not names.has(name) and not names_in(theirs).has(name))
    names.push(if names.has(symbol.name) { free[0] } else { symbol.name })
    all_contents.push(spelling)
  }

  expect names_in(merged) == names
  expect contents_in(merged) == all_contents
}

fn contents_in(floor: Plan) -> List<Text> {
  List.filled_by(floor.symbols.size, id => model.spelled_out(floor.symbols, id))
}
