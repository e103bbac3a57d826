// What a plan puts on the floor. This is the meaning that the claims of each command speak of, and
// none of it is built into the program.
import ./geometry { Frame }
import ./plan { Name, Piece, Placement, Plan, Symbol, Visibility }

// A question about the floor: with the layers set like this, how many of this piece stand at this
// spot, turned and mirrored this way? With no spot, it asks how many stand anywhere.
pub spec data Search { piece: Piece, layers: SpecMap<Name, Visibility>, spot: Frame? }

pub spec fn origin() -> Frame { Frame { x: 0, y: 0, turns: 0, is_mirrored: false } }

// How many of this piece the crew needs. That goes by the plan's own layer settings.
pub spec fn needed(floor: Plan, piece: Piece) -> Int {
  found_on_floor(floor, search_for(floor, piece))
}

pub spec fn search_for(floor: Plan, piece: Piece) -> Search {
  Search { piece, layers: SpecMap.of(floor.layers), spot: none }
}

pub spec fn Search.has_settings_of(self, floor: Plan) -> Bool {
  @layers == SpecMap.of(floor.layers)
}

// Whether this piece, standing at this frame, is one that the search asks about.
pub spec fn Search.finds(self, piece: Piece, frame: Frame) -> Bool {
  piece == @piece and (@spot is none or @spot == frame)
}

pub spec fn found_on_floor(floor: Plan, search: Search) -> Int {
  found_among(floor.symbols, floor.placements, origin(), search)
}

pub spec fn found_among(
  symbols: [Symbol],
  placements: [Placement],
  frame: Frame,
  search: Search,
) -> Int {
  placements.sum(placement => found_at(symbols, placement, frame, search))
}

pub spec fn found_at(symbols: [Symbol], placement: Placement, frame: Frame, search: Search) -> Int {
  if is_visible(placement.layers, search.layers) {
    found_in(symbols, placement.symbol, frame.around(placement.pose.frame()), search)
  } else {
    0
  }
}

// The answer for one symbol that stands at `frame`.
pub spec fn found_in(symbols: [Symbol], id: Int, frame: Frame, search: Search) -> Int {
  claim result >= 0
  decreases symbols.size

  if not 0 <= id < symbols.size { return 0 }
  match symbols[id].body {
    :furniture(piece) => if piece == search.piece
        and (search.spot is none or search.spot == frame) {
      1
    } else {
      0
    }
    :group(parts) => parts.sum(part => {
      if is_visible(part.layers, search.layers) {
        found_in(symbols[..id], part.symbol, frame.around(part.pose.frame()), search)
      } else {
        0
      }
    })
  }
}

// How many times the symbol `target` stands on the floor, at any depth, and isn't hidden.
pub spec fn times_placed(floor: Plan, target: Int) -> Int {
  times_among(floor.symbols, floor.placements, SpecMap.of(floor.layers), target)
}

pub spec fn times_among(
  symbols: [Symbol],
  placements: [Placement],
  settings: SpecMap<Name, Visibility>,
  target: Int,
) -> Int {
  claim result >= 0
  decreases (symbols.size, 1)

  placements.sum(placement => {
    if is_visible(placement.layers, settings) {
      times_in(symbols, placement.symbol, settings, target)
    } else {
      0
    }
  })
}

pub spec fn times_in(
  symbols: [Symbol],
  id: Int,
  settings: SpecMap<Name, Visibility>,
  target: Int,
) -> Int {
  claim result >= 0
  decreases (symbols.size, 0)

  if not 0 <= target <= id < symbols.size { return 0 }
  if id == target { return 1 }
  :group(parts) = symbols[id].body else return 0
  times_among(symbols[..id], parts, settings, target)
}

pub spec fn is_visible(layers: [Name], settings: SpecMap<Name, Visibility>) -> Bool {
  every layer in layers { settings.get(layer) != Visibility.hidden }
}

// A symbol's meaning doesn't depend on the symbols that come after it.
pub proof fn later_symbols_are_ignored(
  shorter: [Symbol],
  longer: [Symbol],
  id: Int,
  frame: Frame,
  search: Search,
) {
  require shorter.is_prefix_of(longer), id < shorter.size
  claim found_in(shorter, id, frame, search) == found_in(longer, id, frame, search)

  // Its parts are looked up among the symbols before it, which both lists share.
  prove if id >= 0 { shorter[..id] == longer[..id] }
}

pub proof fn placements_ignore_later_symbols(
  shorter: [Symbol],
  longer: [Symbol],
  placements: [Placement],
  frame: Frame,
  search: Search,
) {
  require shorter.is_prefix_of(longer), plan.only_places(placements, shorter.size)
  claim found_among(shorter, placements, frame, search)
    == found_among(longer, placements, frame, search)
}

// A group holds what its parts hold.
pub proof fn open_group(
  symbols: [Symbol],
  id: Int,
  parts: [Placement],
  frame: Frame,
  search: Search,
) {
  require 0 <= id < symbols.size, symbols[id].body is :group(own) and own == parts
  require plan.only_places(parts, id)
  claim found_in(symbols, id, frame, search) == found_among(symbols, parts, frame, search)

  placements_ignore_later_symbols(symbols[..id], symbols, parts, frame, search)
}

// How many pieces a symbol holds doesn't depend on where it stands.
pub proof fn anywhere(symbols: [Symbol], id: Int, frame: Frame, other: Frame, search: Search) {
  require search.spot is none
  claim found_in(symbols, id, frame, search) == found_in(symbols, id, other, search)
  decreases symbols.size

  if 0 <= id < symbols.size and symbols[id].body is :group(parts) {
    prove every part in parts {
      found_in(symbols[..id], part.symbol, frame.around(part.pose.frame()), search)
        == found_in(symbols[..id], part.symbol, other.around(part.pose.frame()), search)
    } by {
      anywhere(
        symbols[..id],
        part.symbol,
        frame.around(part.pose.frame()),
        other.around(part.pose.frame()),
        search,
      )
    }
  }
}

pub proof fn placements_anywhere(
  symbols: [Symbol],
  placements: [Placement],
  frame: Frame,
  other: Frame,
  search: Search,
) {
  require search.spot is none
  claim found_among(symbols, placements, frame, search)
    == found_among(symbols, placements, other, search)

  prove every placement in placements {
    found_at(symbols, placement, frame, search) == found_at(symbols, placement, other, search)
  } by {
    inner = placement.pose.frame()
    anywhere(symbols, placement.symbol, frame.around(inner), other.around(inner), search)
  }
}

// The two ask the same question, and of the layers in `defined`, `stricter` hides all that `search`
// does.
pub spec fn hides_as_much(
  stricter: Search,
  search: Search,
  defined: Map<Name, Visibility>,
) -> Bool {
  stricter.piece == search.piece and stricter.spot == search.spot and every layer: Name {
    if defined.has(layer) and search.layers.get(layer) == Visibility.hidden {
      stricter.layers.get(layer) == Visibility.hidden
    }
  }
}

// Only the settings of the layers that a plan defines matter to it.
pub proof fn other_layers_are_ignored(floor: Plan, search: Search, other: Search) {
  require hides_as_much(search, other, floor.layers), hides_as_much(other, search, floor.layers)
  claim found_on_floor(floor, search) == found_on_floor(floor, other)

  // Neither finds more than the other.
  hiding_adds_nothing(floor, search, other)
  hiding_adds_nothing(floor, other, search)
}

pub proof fn hiding_adds_nothing(floor: Plan, stricter: Search, search: Search) {
  require hides_as_much(stricter, search, floor.layers)
  claim found_on_floor(floor, stricter) <= found_on_floor(floor, search)

  hiding_adds_nothing_among(
    floor.symbols,
    floor.placements,
    floor.layers,
    origin(),
    stricter,
    search,
  )
}

proof fn hiding_adds_nothing_among(
  symbols: [Symbol],
  placements: [Placement],
  defined: Map<Name, Visibility>,
  frame: Frame,
  stricter: Search,
  search: Search,
) {
  require hides_as_much(stricter, search, defined)
  require plan.only_on(placements, defined), plan.parts_only_on(symbols, defined)
  claim found_among(symbols, placements, frame, stricter)
    <= found_among(symbols, placements, frame, search)
  decreases (symbols.size, placements.size)

  if placements.last() is some(last) {
    hiding_adds_nothing_among(
      symbols,
      placements[..placements.size - 1],
      defined,
      frame,
      stricter,
      search,
    )
    prove if is_visible(last.layers, stricter.layers) { is_visible(last.layers, search.layers) }
    if last.symbol < symbols.size and symbols[last.symbol].body is :group(parts) {
      inner = frame.around(last.pose.frame())
      hiding_adds_nothing_among(symbols[..last.symbol], parts, defined, inner, stricter, search)
    }
  }
}
