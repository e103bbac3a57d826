// Finds the symbols that two plans have in common. src/contents.stet says what a match is.
part lemmas/matching

import ./contents { are_same }
import ./copying { is_faithful }
import ./plan { Body, Name, Placement, Symbol, is_ordered }

// Returns, for each of their symbols, one of ours that matches it, if there is one. Of several, it
// takes the one with the same name, or else the first that a clash could have renamed from that
// name, or else the first.
pub fn find_matches(ours: [Symbol], theirs: [Symbol]) -> List<Size?> {
  proved require is_ordered(ours), is_ordered(theirs)
  claim never panics
  claim is_faithful(theirs, result, ours)
  claim every id in 0..theirs.size { is_best_match(ours, theirs, id, result[id]) }

  var catalog = Catalog {}
  our_numbers = catalog.number_all(ours)
  spec our_entries = catalog.entries
  their_numbers = catalog.number_all(theirs)
  proof copying.stays_faithful(ours, our_numbers, our_entries, catalog.entries)

  first = first_with_each(our_numbers)
  named = first_with_each(List.filled_by(ours.size, id => (our_numbers[id], ours[id].name)))
  their_names = Set.of(theirs.map(symbol => symbol.name))
  renamed = first_with_each(
    List.filled_by(ours.size, id => (our_numbers[id], former_name(ours[id].name, their_names)))
  )

  var matches = List<Size?>.filled(theirs.size, none)
  for id, symbol in theirs {
    invariant every each in 0..id { is_best_match(ours, theirs, each, matches[each]) }

    number = their_numbers[id] else panic("every symbol has been numbered")
    prove every each in 0..ours.size {
      if are_same(theirs, id, ours, each) { our_numbers[each] == number }
    } by {
      one_number(catalog.entries, theirs, id, number, ours, each, our_numbers[each] else 0)
    }

    found = named.get((number, symbol.name))
      else renamed.get((number, symbol.name))
      else first.get(number)
      else continue
    proof contents.symmetric(ours, found, catalog.entries, number)
    proof contents.transitive(theirs, id, catalog.entries, number, ours, found)
    matches[id] = found
  }

  matches
}

// If any of ours matches their symbol `id`, one is chosen, by its name and then by its position.
pub spec fn is_best_match(ours: [Symbol], theirs: [Symbol], id: Int, chosen: Size?) -> Bool {
  every each in 0..ours.size {
    if are_same(theirs, id, ours, each) {
      chosen is some(found)
        and found < ours.size
        and (rank(ours[found].name, theirs, id), found) <= (rank(ours[each].name, theirs, id), each)
    }
  }
}

// How well one of our names suits their symbol `id`. The lowest is best.
pub spec fn rank(name: Name, theirs: [Symbol], id: Int) -> Int {
  if name == theirs[id].name { 0 } else if is_named_after(name, theirs, id) { 1 } else { 2 }
}

// Whether this is the name of their symbol `id`, or one that a clash could have given it.
pub spec fn is_named_after(name: Name, theirs: [Symbol], id: Int) -> Bool {
  is_theirs = any symbol in theirs { symbol.name == name }
  name == theirs[id].name or (is_numbered(name, theirs[id].name) and not is_theirs)
}

// Whether the name is BASE-2, BASE-3 or so on.
pub spec fn is_numbered(name: [u8], base: [u8]) -> Bool {
  any suffix: Suffix {
    suffix.number >= 2 and name == base + ['-'] + decimal(suffix.number)
  }
}

pub spec data Suffix { number: Int }  // This has no limit, as a plain Int would.

// The name that a symbol had, if it got this one from a clash with the plan that has `their_names`.
fn former_name(name: Name, their_names: Set<Name>) -> Text? {
  claim every base: Text {
    (result == base) == (is_numbered(name, base) and not their_names.has(name))
  }

  (base, some(digits)) = name.cut_last('-') else return none
  is_number = not digits.is_empty() and digits.bytes.all(byte => byte.is_digit())
  if not is_number or digits[0] == '0' or digits == "1" or their_names.has(name) { return none }
  proof one_decimal(digits)
  base
}

// Where each key is first found.
fn first_with_each<K: Key + Copy>(keys: [K]) -> Map<K, Size> {
  claim every key, at in result { at < keys.size and keys[at] == key }
  claim every at, key in keys { result.get(key) is some(first) and first <= at }

  var first = Map<K, Size>()
  for at, key in reverse keys { first[key] = at }
  first
}

// Holds each distinct body once. A group's parts refer to earlier entries, so comparing two bodies
// compares their full contents, without expanding them.
type Catalog { entries: List<Symbol> = [], numbers: Map<Body, Size> = Map() }
  claim is_ordered(@entries)
  claim every body, number in @numbers { number < @entries.size and @entries[number].body == body }
  claim every number, entry in @entries {
    @numbers.get(entry.body) == number and has_sorted_parts(entry.body)
  }

// Returns the entry for each symbol, adding those that are new.
fn Catalog.number_all(edit self, symbols: [Symbol]) -> List<Size?> {
  proved require is_ordered(symbols)
  claim is_faithful(symbols, result, @entries) and (old @entries).is_prefix_of(@entries)
  claim never panics
  claim every number in result { number is not none }

  var numbers = List<Size?>.filled(symbols.size, none)
  for id, symbol in symbols {
    invariant is_faithful(symbols, numbers, @entries) and (old @entries).is_prefix_of(@entries)
    invariant every each in 0..id { numbers[each] is not none }

    body = symbol.body.renumbered(numbers)
    number = @number_of(symbol.name, with_sorted_parts(body))
    proof copying.copy_is_same(symbols, id, numbers, body, @entries, number)
    numbers[id] = number
  }

  numbers
}

fn Catalog.number_of(edit self, name: Name, body: Body) -> Size {
  proved require if body is :group(parts) { plan.only_places(parts, @entries.size) }
  proved require has_sorted_parts(body)
  claim result < @entries.size and @entries[result].body == body
  claim (old @entries).is_prefix_of(@entries)

  if @numbers.get(body) is some(number) { return number }
  number = @entries.size
  @entries.push(Symbol { name, body })
  @numbers[body] = number
  number
}

fn with_sorted_parts(body: Body) -> Body {
  claim copying.is_reordered(body, result) and has_sorted_parts(result)

  match body {
    :furniture(_) => body
    :group(parts) => :group(parts.sorted())
  }
}
