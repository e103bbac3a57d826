// What a plan is made of, and the rules that every plan keeps.
import ./geometry { Pose }

pub type Name = Text where is_name(it), "can't be blank or hold control characters"

fn is_name(text: Str) -> Bool {
  not text.is_blank() and not text.char_list().any(c => c < ' ' or c.is_unsafe_to_print())
}

// In millimeters.
pub type Length = Int where it > 0

pub type Shape = rectangle(width: Length, depth: Length) | round(diameter: Length)

// A kind of furniture. The crew's count goes by these, so renaming a symbol never changes it.
pub data Piece { description: Name, shape: Shape }

pub type Visibility = shown | hidden

// The layers that a placement is on. It can be on several, because a part that's broken out of a
// placement has to stay on that placement's layers as well as its own.
pub type Layers = List<Name> where every i in 1..it.size { it[i - 1] < it[i] }

pub fn layers_of(take names: List<Name>) -> Layers {
  names.sort()
  names.dedup()
  names
}

// `symbol` is a position in the plan's list of symbols.
pub data Placement { symbol: Size, pose: Pose = Pose {}, layers: Layers = [] }

pub Placement is Ordered

pub type Body = furniture(Piece) | group(List<Placement>)

pub data Symbol { name: Name, body: Body }

pub fn Body.parts(self) -> [Placement] {
  match self {
    :furniture(_) => []
    :group(parts) => parts
  }
}

// Returns the same body for another list of symbols, in which symbol `i` is at `new_ids[i]`.
pub fn Body.renumbered(self, new_ids: [Size?]) -> Body {
  claim is_renumbered(self, new_ids, result)

  match self {
    :furniture(piece) => :furniture(piece)
    :group(parts) => :group(renumbered(parts, new_ids))
  }
}

pub fn renumbered(placements: [Placement], new_ids: [Size?]) -> List<Placement> {
  claim are_renumbered(placements, new_ids, result)

  placements.map(placement => Placement {
    ..placement,
    symbol: new_ids[placement.symbol] else panic("a placed symbol has been given a new id"),
  })
}

pub spec fn is_renumbered(before: Body, new_ids: [Size?], after: Body) -> Bool {
  match before {
    :furniture(_) => after == before
    :group(parts) => after is :group(new_parts) and are_renumbered(parts, new_ids, new_parts)
  }
}

pub spec fn are_renumbered(before: [Placement], new_ids: [Size?], after: [Placement]) -> Bool {
  after.size == before.size and every i in 0..before.size {
    before[i].symbol < new_ids.size
      and new_ids[before[i].symbol] == after[i].symbol
      and after[i].pose == before[i].pose
      and after[i].layers == before[i].layers
  }
}

pub type Plan {
  pub readonly layers: Map<Name, Visibility>,
  pub readonly symbols: List<Symbol>,
  pub readonly placements: List<Placement>,
}
  claim is_ordered(@symbols)
  claim has_distinct_names(@symbols)
  claim only_places(@placements, @symbols.size)
  claim only_on(@placements, @layers) and parts_only_on(@symbols, @layers)

pub Plan is Equal

// Each symbol is made of earlier ones, so none contains itself, however indirectly.
pub spec fn is_ordered(symbols: [Symbol]) -> Bool {
  every id in 0..symbols.size {
    if symbols[id].body is :group(parts) { only_places(parts, id) }
  }
}

pub spec fn has_distinct_names(symbols: [Symbol]) -> Bool {
  every i in 0..symbols.size {
    every j in 0..i { symbols[i].name != symbols[j].name }
  }
}

// Whether these place nothing but the first `count` symbols.
pub spec fn only_places(placements: [Placement], count: Int) -> Bool {
  every placement in placements { placement.symbol < count }
}

// Whether these are on no layer but those that are defined here.
pub spec fn only_on(placements: [Placement], layers: Map<Name, Visibility>) -> Bool {
  every placement in placements {
    every layer in placement.layers { layers.has(layer) }
  }
}

pub spec fn parts_only_on(symbols: [Symbol], layers: Map<Name, Visibility>) -> Bool {
  every symbol in symbols { symbol.body.is_only_on(layers) }
}

pub spec fn Body.is_only_on(self, layers: Map<Name, Visibility>) -> Bool {
  if self is :group(parts) { only_on(parts, layers) } else { true }
}

pub fn Plan.new(
  take layers: Map<Name, Visibility>,
  take symbols: List<Symbol>,
  take placements: List<Placement>,
) -> Plan {
  proved require is_ordered(symbols)
  proved require has_distinct_names(symbols)
  proved require only_places(placements, symbols.size)
  proved require only_on(placements, layers), parts_only_on(symbols, layers)

  Plan { layers, symbols, placements }
}

pub fn Plan.is_empty(self) -> Bool {
  @layers.is_empty() and @symbols.is_empty() and @placements.is_empty()
}

// Whether any layer that the placement is on is hidden. The claims use layout.is_visible instead,
// so that one slip can't change both.
pub fn Plan.hides(self, placement: Placement) -> Bool {
  placement.layers.any(layer => @layers.get(layer) == :hidden)
}

pub data NoSuchSymbol { name: Text }

pub NoSuchSymbol is Shown {
  fn text(self) -> Text { "there's no symbol named '{@name}'" }
}

// The position of the symbol that has this name.
pub fn Plan.id_of(self, name: Str) -> Size {
  @symbols.find_where(symbol => symbol.name == name) else fail NoSuchSymbol { name }
}
