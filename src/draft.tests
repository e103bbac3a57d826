import ./plan { Piece }

const chair = Symbol {
  name: "chair",
  body: :furniture(Piece { description: "Chair", shape: :rectangle(450, 450) }),
}

fn group(name: Name, parts: [Size]) -> Symbol {
  Symbol { name, body: :group(parts.map(symbol => Placement { symbol })) }
}

fn plan_of(symbols: List<Symbol>, placements: List<Placement> = []) -> Plan {
  Draft { layers: Map(), symbols, placements }.to_plan()
}

test "each symbol is moved after its parts, and placements follow it" {
  symbols: List<Symbol> = [group("row", [1, 1]), group("table", [2]), chair]
  sorted = plan_of(symbols, [Placement { symbol: 0 }])
  expect sorted.symbols == [chair, group("table", [0]), group("row", [1, 1])]
  expect sorted.placements == [Placement { symbol: 2 }]
}

test "a symbol that contains itself is rejected, even if it's never placed" {
  expect plan_of([group("a", [0])]) fails :contains_itself(["a", "a"])
  expect plan_of([
    chair,
    group("a", [0, 2]),
    group("b", [3]),
    group("c", [1]),
  ]) fails :contains_itself(["a", "b", "c", "a"])
}

test "names are distinct, and all that's used is defined" {
  expect plan_of([chair, group("chair", [])]) fails :repeated_name("chair")
  expect plan_of([chair], [Placement { symbol: 1 }]) fails :missing_symbol
  expect plan_of([chair, group("a", [2])]) fails :missing_symbol
  expect plan_of([chair], [Placement { symbol: 0, layers: ["rain"] }]) fails :missing_layer("rain")
}

// Bit `4 * a + b` of `edges` says that symbol a has symbol b as a part.
test "four symbols are rejected just when one can reach itself" (edges: u16) {
  var parts = List.filled(4, List<Size>())
  for bit in 0..16 {
    if ((edges >> bit) & 1) == 1 { parts[bit / 4].push(bit % 4) }
  }

  // Only a cycle allows a path of four steps among four symbols.
  var ends: List<Size> = [0, 1, 2, 3]
  for _ in 0..4 { ends = ends.flat_map(id => parts[id]) }

  symbols = List.filled_by(4, id => group("s{id}", parts[id]))
  if ends.is_empty() {
    expect plan_of(symbols).symbols.size == 4
  } else {
    expect plan_of(symbols) fails :contains_itself(_)
  }
}
