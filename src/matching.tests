import ./model { spelled_out }
import ./source

const ours = """
  layer rain
  furniture chair 450x450 Gold
  furniture seat 450x450 Gold
  symbol pair
    place seat at 0,0
    place seat at 500,0
  end
  symbol row
    place pair
  end
  """

// The name of our match for the last symbol in their text.
fn match_for(theirs: Str) -> Text? {
  symbols = source.parse(ours).symbols
  matches = find_matches(symbols, source.parse(theirs).symbols)
  symbols[try matches[matches.size - 1]].name
}

test match_for {
  "furniture c 450x450 Gold"       => "chair"
  "furniture seat 450x450 Gold"    => "seat"
  "furniture chair 450x450 White"  => none
  "furniture chair 450x451 Gold"   => none
  "furniture chair round 450 Gold" => none
}

// Which of our chairs, all alike, is chosen for the first of theirs.
fn choice_among(our_names: Str, their_names: Str) -> Text {
  mine = chairs_named(our_names)
  mine[find_matches(mine, chairs_named(their_names))[0] else panic("they all match")].name
}

fn chairs_named(names: Str) -> List<Symbol> {
  source.parse(names.words().map(name => "furniture {name} 450x450 Gold\n").join("")).symbols
}

test choice_among {
  "a vip-2 vip", "vip"                        => "vip"
  "a vip-10 vip-2", "vip"                     => "vip-10"
  "a vip-2 vip-3", "vip vip-2"                => "vip-3"
  "a vip-2", "vip vip-2"                      => "a"
  "vip vip-3 vip-2-2", "vip-2"                => "vip-2-2"
  "a vip-99999999999999999999", "vip"         => "vip-99999999999999999999"
  "a vip- vip-0 vip-1 vip-02 vip-+2", "vip"   => "a"
  "a vip2 vip--2 vip-2a vip-2-2 Vip-2", "vip" => "a"
}

fn match_for_row(size: Str, parts: Str) -> Text? {
  match_for(
    "layer rain\nfurniture c {size} Gold\nsymbol pair\n{parts}\nend\nsymbol row\nplace pair\nend"
  )
}

test "a group matches whatever its parts are named, and in whatever order" {
  expect match_for_row("450x450", "place c at 500,0\nplace c") == "row"
}

test "any difference at any depth prevents a match" {
  expect match_for_row("450x400", "place c at 500,0\nplace c") is none
  change = each(" at 0,1", " turn 90", " mirror", " on rain", "\nplace c")
  expect match_for_row("450x450", "place c at 500,0\nplace c{change}") is none
}

test "symbols match just when their contents are the same in full, and the best is chosen" (
  a: model.Recipe,
  b: model.Recipe,
) {
  mine = a.plan().symbols

  // The second choice has all the same groups, under other names.
  theirs = each(b, model.Recipe { ..a, first_name: b.first_name }).plan().symbols
  for id, found in find_matches(mine, theirs) {
    same = List
      .filled_by(mine.size, at => at)
      .filter(at => spelled_out(mine, at) == spelled_out(theirs, id))
    name = theirs[id].name
    clash_names = List
      .filled_by(9, n => Name("{name}-{n + 2}"))
      .filter(numbered => not theirs.any(symbol => symbol.name == numbered))
    ranked = same.filter(at => mine[at].name == name)
      + same.filter(at => clash_names.has(mine[at].name))
      + same
    expect if found is some(at) { ranked.first() == at } else { same.is_empty() }
  }
}
