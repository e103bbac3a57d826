// Small generated plans, and a slow, plain account of what they hold. It shares no logic with the
// program: it uses matrices, and visits every piece one at a time.
import ./draft { Draft }
import ./geometry { Pose, Turns }
import ./plan { Body, Name, Piece, Placement, Plan, Symbol, Visibility }

// The choices are few, so that two plans often share names and contents.
pub data Recipe {
  symbols: SymbolRecipes,
  placements: PartRecipes,
  hides_a: Bool,
  hides_b: Bool,
  first_name: Choice,
}

pub type Choice = Int where 0 <= it <= 5
pub type Offset = Int where -2 <= it <= 2
pub type SymbolRecipes = List<SymbolRecipe> where it.size <= 4
pub type PartRecipes = List<PartRecipe> where it.size <= 3
pub type SymbolRecipe = furniture(Choice) | group(PartRecipes)

pub data PartRecipe {
  symbol: Choice,
  x: Offset,
  y: Offset,
  turns: Turns,
  is_mirrored: Bool,
  layers: Choice,
}

const names: List<Name> = ["p", "q", "p-2", "r", "q-2", "p-3"]

pub fn PartRecipe.pose(self) -> Pose {
  Pose { x: @x, y: @y, turns: @turns, is_mirrored: @is_mirrored }
}

pub fn PartRecipe.layer_names(self) -> plan.Layers {
  match @layers {
    3 => ["a"]
    4 => ["b"]
    5 => ["a", "b"]
    else => []
  }
}

// Counts back from the latest symbol, so that small choices give deep nesting.
fn placements_of(parts: [PartRecipe], count: Int) -> List<Placement> {
  parts.map(part => Placement {
    symbol: count - 1 - part.symbol % count,
    pose: part.pose(),
    layers: part.layer_names(),
  })
}

fn furniture_body(choice: Choice) -> Body {
  :furniture(Piece {
    description: if choice % 2 == 0 { "Gold" } else { "White" },
    shape: if choice < 4 { :rectangle(4, 5) } else { :round(4) },
  })
}

pub fn Recipe.plan(self) -> Plan {
  var bodies: List<Body> = [furniture_body(0)]
  for recipe in @symbols {
    bodies.push(match recipe {
      :furniture(choice) => furniture_body(choice)
      :group(parts) => :group(placements_of(parts, bodies.size))
    })
  }

  var layers = Map<Name, Visibility>()
  layers["a"] = if @hides_a { :hidden } else { :shown }
  layers["b"] = if @hides_b { :hidden } else { :shown }
  Draft {
    layers,
    symbols: List.filled_by(bodies.size, id => {
      Symbol { name: names[(@first_name + id) % names.size], body: bodies[id] }
    }),
    placements: placements_of(@placements, bodies.size),
  }.to_plan()
}

// Takes (x, y) to (xx * x + xy * y + dx, yx * x + yy * y + dy).
pub data Matrix { xx: Int = 1, xy: Int = 0, yx: Int = 0, yy: Int = 1, dx: Int = 0, dy: Int = 0 }

fn Matrix.times(self, other: Matrix) -> Matrix {
  Matrix {
    xx: @xx * other.xx + @xy * other.yx,
    xy: @xx * other.xy + @xy * other.yy,
    yx: @yx * other.xx + @yy * other.yx,
    yy: @yx * other.xy + @yy * other.yy,
    dx: @xx * other.dx + @xy * other.dy + @dx,
    dy: @yx * other.dx + @yy * other.dy + @dy,
  }
}

pub fn matrix_of(pose: Pose) -> Matrix {
  var matrix = Matrix { dx: pose.x, dy: pose.y }
  for _ in 0..pose.turns {
    matrix = matrix.times(Matrix { xx: 0, xy: -1, yx: 1, yy: 0 })
  }

  if pose.is_mirrored { matrix.times(Matrix { xx: -1 }) } else { matrix }
}

// One piece on the floor, with every layer that could hide it.
pub data Standing { piece: Piece, matrix: Matrix, layers: List<Name> }

pub fn flatten(
  symbols: [Symbol],
  placements: [Placement],
  outer: Matrix = Matrix {},
  outer_layers: [Name] = [],
) -> List<Standing> {
  placements.flat_map(placement => {
    matrix = outer.times(matrix_of(placement.pose))
    layers = Set.of(outer_layers).union(Set.of(placement.layers)).keys().sorted()
    found: List<Standing> = match symbols[placement.symbol].body {
      :furniture(piece) => [Standing { piece, matrix, layers }]
      :group(parts) => flatten(symbols, parts, matrix, layers)
    }

    found
  })
}

// Every piece, hidden or not.
pub fn all_pieces(floor: Plan) -> List<Standing> { flatten(floor.symbols, floor.placements) }

pub fn visible_pieces(floor: Plan) -> List<Standing> {
  all_pieces(floor).filter(standing => standing.layers.all(layer => floor.layers[layer] == :shown))
}

pub fn counts(floor: Plan) -> Map<Piece, Int> {
  var totals = Map<Piece, Int>()
  for standing in visible_pieces(floor) { totals.increment(standing.piece) }
  totals
}

// How far a piece extends in the direction of (dx, dy), times the length of that.
pub fn Standing.extent(self, dx: Int, dy: Int) -> F64 {
  center = F64(@matrix.dx * dx + @matrix.dy * dy)
  match @piece.shape {
    :round(diameter) => center + F64(diameter) / 2.0 * F64(dx * dx + dy * dy).sqrt()
    :rectangle(width, depth) => {
      across = (@matrix.xx * dx + @matrix.yx * dy).abs() * width
      along = (@matrix.xy * dx + @matrix.yy * dy).abs() * depth
      center + F64(across + along) / 2.0
    }
  }
}

// Tries every direction that could be the best for pieces that are a few millimeters across.
fn can_slide_clear(fixed: Standing, moving: Standing, allowance: Int) -> Bool {
  for dx in -12..=12 {
    for dy in -12..=12 {
      length = F64(dx * dx + dy * dy).sqrt()
      slide = fixed.extent(dx, dy) + moving.extent(-dx, -dy)

      // This only makes up for rounding. Such small pieces never come so close to a tie.
      if length > 0.0 and slide <= F64(allowance) * length + 1e-9 { return true }
    }
  }

  false
}

pub fn overlapping(pieces: [Standing], allowance: Int) -> List<Bool> {
  List.filled_by(pieces.size, at => {
    others = pieces[..at] + pieces[at + 1..]
    others.any(other => not can_slide_clear(other, pieces[at], allowance))
  })
}

// Each placement at any depth, hidden or not, as often as it's reached.
pub fn reached(symbols: [Symbol], placements: [Placement]) -> List<Placement> {
  placements.flat_map(
    placement => reached(symbols, symbols[placement.symbol].body.parts()) + [placement]
  )
}

// Whether one symbol has another among its parts, at any depth, hidden or not.
pub fn contains(symbols: [Symbol], outer: Int, inner: Int) -> Bool {
  reached(symbols, symbols[outer].body.parts()).any(part => part.symbol == inner)
}

// Every piece, hidden or not, if what the new symbol holds stood wherever the old one is placed.
pub fn pieces_after_swap(floor: Plan, old_id: Int, new_id: Int) -> List<Standing> {
  var symbols = copy floor.symbols
  symbols[old_id].body = floor.symbols[new_id].body
  flatten(symbols, floor.placements)
}

pub fn layers_reached(symbols: [Symbol], placements: [Placement]) -> Set<Name> {
  Set.of(reached(symbols, placements).flat_map(placement => placement.layers))
}

// A symbol's full contents, written out.
pub fn spelled_out(symbols: [Symbol], id: Int) -> Text {
  match symbols[id].body {
    :furniture(piece) => "{piece}"
    :group(parts) => {
      each_part = parts.map(part => "{part.pose} {part.layers} {spelled_out(symbols, part.symbol)}")
      "({each_part.sorted().join(", ")})"
    }
  }
}

pub fn contents_by_name(floor: Plan) -> Map<Name, Text> {
  var contents = Map<Name, Text>()
  for id, symbol in floor.symbols { contents[symbol.name] = spelled_out(floor.symbols, id) }
  contents
}
