// Imports an arrangement from another plan. The four steps of `merge` follow its claims, whose
// terms are defined in specs/merge.stet.
part specs/merge, lemmas/merge

import ./contents { are_same }
import ./copying { is_faithful }
import ./geometry { Pose }
import ./layout { Search, found_among, found_on_floor, is_visible, needed, origin, search_for }
import ./matching { is_best_match, is_named_after }
import ./nesting
import ./plan { Name, Piece, Placement, Plan, Symbol, Visibility, has_distinct_names, is_ordered }

pub data Request {
  symbol: Name? = none,  // One symbol to place. If it's none, the whole other plan is placed.
  pose: Pose = Pose {},
  layers: List<Name> = [],  // All that's imported goes on these, as well as on its own layers.
}

pub data Merged { floor: Plan, notes: List<Text> }

pub data NoSuchLayer { name: Name }

pub NoSuchLayer is Shown {
  fn text(self) -> Text { "neither plan has a layer named '{@name}'" }
}

pub fn merge(floor: Plan, other: Plan, request: Request) -> Merged {
  // free_name would take 2^63 clashes to overflow.
  claim never panics except [free_name]

  // It's refused just if there's no such layer or symbol, or if a position wouldn't fit.
  claim fails
    == ((any layer in request.layers {
      not floor.layers.has(layer) and not other.layers.has(layer)
    })
      or if request.symbol is some(name) {
        every symbol in other.symbols { symbol.name != name }
      } else {
        nesting.any_out_of_range(other.placements, request.pose)
      })

  // The floor has what it had, and the arrangement as it was drawn, and nothing else.
  claim if succeeds {
    every search: Search {
      found_on_floor(result.floor, search)
        == found_on_floor(floor, search) + requested(other, request, search)
    }
  }

  // What's placed has the full contents that it had in the other plan, whether it merged or not.
  claim if succeeds {
    keeps_contents(
      other,
      request.symbol,
      result.floor.symbols,
      result.floor.placements[floor.placements.size..],
    )
  }

  // Of several matches, the best is the one that's placed.
  claim if succeeds {
    places_the_chosen(
      floor.symbols,
      other,
      request.symbol,
      result.floor.symbols,
      result.floor.placements[floor.placements.size..],
    )
  }

  // A true match does merge: no symbol is added that matches one that was there.
  claim if succeeds { adds_no_match(floor.symbols, result.floor.symbols) }

  // What was there keeps its name, its contents and its number.
  claim if succeeds {
    floor.symbols.is_prefix_of(result.floor.symbols)
      and floor.placements.is_prefix_of(result.floor.placements)
  }

  claim if succeeds {
    every name, visibility in floor.layers { result.floor.layers.get(name) == visibility }
  }

  // No layer is made up: one that's new is the other plan's, and comes with that plan's setting.
  claim if succeeds {
    every name: Name {
      if result.floor.layers.has(name) and not floor.layers.has(name) {
        result.floor.layers.get(name) == other.layers.get(name)
      }
    }
  }

  // The crew's count grows by what's visible of the arrangement, and by nothing that's hidden.
  claim every piece: Piece {
    if succeeds {
      needed(result.floor, piece)
        == needed(floor, piece) + requested(other, request, joint_search(floor, other, piece))
    }
  } by {
    has_joint_settings(result.floor, floor, other, piece)
    has_joint_settings(floor, floor, other, piece)
  }

  // 1. Check the request, and find the arrangement and the symbols that it uses.
  for name in request.layers {
    if not floor.layers.has(name) and not other.layers.has(name) { fail NoSuchLayer { name } }
  }

  chosen = arrangement(other, request.symbol)
  is_used = copying.used_by(other.symbols, chosen)

  // 2. Merge each of those symbols with one of ours, or else add it.
  var symbols = copy floor.symbols, notes = List<Text>()
  new_ids = add_symbols(edit symbols, other.symbols, is_used, edit notes)

  // 3. Place the arrangement where it was asked for, with the symbols that it has here.
  prove every placement in chosen { new_ids.get(placement.symbol) is some(some(_)) }
  copies = plan.renumbered(chosen, new_ids)
  added = nesting.lift(copies, request.pose, request.layers)
  proof floor_gains_the_arrangement(floor, other, request, chosen, new_ids, symbols, copies, added)

  // 4. Add the layers that it's on.
  wanted = copying.layers_used_by(other.symbols, is_used, added)
  layers = merge_layers(floor.layers, other.layers, wanted.keys().sorted(), edit notes)
  proof copying.defines_those_used(other.symbols, is_used, layers)
  prove plan.parts_only_on(floor.symbols, layers)
  prove plan.only_on(added, layers)
  Merged { floor: Plan.new(layers, symbols, floor.placements + added), notes }
}

// The placements to import: all of the other plan's, or one of the named symbol.
fn arrangement(other: Plan, symbol: Name?) -> List<Placement> {
  name = symbol else return other.placements
  [Placement { symbol: other.id_of(name) }]
}

// Adds each of their used symbols that has no match, and returns where all of those used are now.
fn add_symbols(
  edit symbols: List<Symbol>,
  theirs: [Symbol],
  is_used: [Bool],
  edit notes: List<Text>,
) -> List<Size?> {
  proved require is_ordered(symbols), has_distinct_names(symbols)
  proved require is_ordered(theirs), has_distinct_names(theirs)
  proved require is_used.size == theirs.size, copying.parts_are_flagged(theirs, is_used, 0)
  claim is_ordered(symbols) and has_distinct_names(symbols) and (old symbols).is_prefix_of(symbols)
  claim is_faithful(theirs, result, symbols)
  claim adds_no_match(old symbols, symbols)
  claim copying.have_new_ids(is_used, result, theirs.size)
  claim are_chosen(old symbols, symbols, theirs, result, theirs.size)
  claim never panics except [free_name]
  claim every layers: Map<Name, Visibility> {
    if plan.parts_only_on(old symbols, layers) and copying.used_only_on(theirs, is_used, layers) {
      plan.parts_only_on(symbols, layers)
    }
  }

  var new_ids = matching.find_matches(symbols, theirs)
  var taken = Set.of(symbols.map(symbol => symbol.name))
  their_names = Set.of(theirs.map(symbol => symbol.name))
  for id, symbol in theirs {
    invariant every each in symbols { taken.has(each.name) }
    invariant copying.have_new_ids(is_used, new_ids, id)

    // Each of their symbols so far has become the one that it has to.
    invariant are_chosen(old symbols, symbols, theirs, new_ids, id)

    // A name that's given to one of their symbols can't be mistaken for another's.
    invariant are_not_named_after(symbols, (old symbols).size, theirs, id)
    invariant every later in id..theirs.size {
      if new_ids[later] is some(found) { found < (old symbols).size }
    }

    invariant new_ids.size == theirs.size and every later in id..theirs.size {
      is_best_match(old symbols, theirs, later, new_ids[later])
    }

    invariant every layers: Map<Name, Visibility> {
      if plan.parts_only_on(old symbols, layers) and copying.used_only_on(theirs, is_used, layers) {
        plan.parts_only_on(symbols, layers)
      }
    }

    if not is_used[id] { continue }
    if new_ids[id] is some(found) {
      notes.push("merged '{symbol.name}' with the matching '{symbols[found].name}'")
      continue
    }

    name = free_name(symbol.name, taken, their_names)
    if name != symbol.name { notes.push("renamed '{symbol.name}' to '{name}'") }
    taken.add(name)
    spec before = symbols
    spec earlier_ids = new_ids
    copying.copy_symbol(theirs, id, name, edit symbols, edit new_ids)
    proof one_more_without_match(old symbols, before, symbols, theirs, id)
    proof one_more_chosen(old symbols, before, symbols, theirs, id, earlier_ids, new_ids)
  }

  new_ids
}

// Returns the name itself if it's free, or else the first of NAME-2, NAME-3 and so on that is. It
// passes over the other plan's names, so that one clash doesn't cause another.
fn free_name(name: Name, taken: Set<Name>, their_names: Set<Name>) -> Name {
  claim not taken.has(result)
  claim taken.has(name) or result == name
  claim result == name or (matching.is_numbered(result, name) and not their_names.has(result))

  if not taken.has(name) { return name }
  var number = 2
  loop {
    numbered: Name = "{name}-{number}"
    if not taken.has(numbered) and not their_names.has(numbered) { return numbered }
    number += 1
  }
}

// Our own settings always stand. A layer that's new to us comes with their setting.
fn merge_layers(
  ours: Map<Name, Visibility>,
  theirs: Map<Name, Visibility>,
  wanted: [Name],
  edit notes: List<Text>,
) -> Map<Name, Visibility> {
  proved require every name in wanted { ours.has(name) or theirs.has(name) }
  claim every name, visibility in ours { result.get(name) == visibility }
  claim every name: Name {
    if not ours.has(name) {
      result.get(name) == if wanted.has(name) { theirs.get(name) } else { none }
    }
  }

  var layers = copy ours
  for name in wanted {
    if ours.get(name) is some(visibility) {
      if theirs.get(name) is some(setting) and setting != visibility {
        notes.push(
          "the layer '{name}' stays {visibility.name}, though it's {setting.name} in the other plan"
        )
      }
    } else {
      visibility = theirs[name]
      layers[name] = visibility
      notes.push("added the layer '{name}', which is {visibility.name}")
    }
  }

  layers
}
