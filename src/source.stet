// Reads the text that a plan is built from. README.md describes it.
import shlex
import unicode
import ./draft { Draft }
import ./geometry { Pose, Turns }
import ./plan { Length, Name, Piece, Placement, Plan, Shape, Symbol, Visibility }

pub data Mistake { line: Int, message: Text }

pub Mistake is Shown {
  fn text(self) -> Text { "line {@line}: {@message}" }
}

type Line { number: Int, words: List<Text> }

pub fn parse(text: Str) -> Plan {
  lines = split_lines(text)
  var reader = Reader { draft: Draft { layers: Map(), symbols: [], placements: [] } }

  // Names are collected first, so that one can be used above its definition.
  for line in lines { reader.declare(line) }
  for line in lines { reader.read(line) }
  if reader.open is some(open) {
    fail Mistake { line: open.line, message: "this symbol has no 'end'" }
  }

  (take reader.draft).to_plan()
}

// Leaves out comments and blank lines.
fn split_lines(text: Str) -> List<Line> {
  var lines = List<Line>()
  for index, line in text.trim_prefix("\u{feff}").lines() {
    // An editor may show this as several lines, and a comment would swallow the later ones.
    if unicode.trim(line).char_list().any(c => is_other_line_break(c)) {
      fail Mistake { line: index + 1, message: "a line has to end with LF or CR LF" }
    }

    words = shlex.split(line, skip_comments: true)
      else fail Mistake { line: index + 1, message: "a quote or a backslash is left open" }
    if not words.is_empty() { lines.push(Line { number: index + 1, words }) }
  }

  lines
}

fn is_other_line_break(c: Char) -> Bool {
  c is '\r' | '\u{b}' | '\u{c}' | '\u{85}' | '\u{2028}' | '\u{2029}'
}

type Reader { draft: Draft, ids: Map<Name, Size> = Map(), open: OpenSymbol? = none }

// A symbol whose `end` hasn't come yet.
type OpenSymbol { line: Int, name: Name, parts: List<Placement> = [] }

fn Reader.declare(edit self, line: Line) {
  match line.words {
    ["layer", name] => @declare_layer(line, line.name(name), :shown)
    ["layer", name, "hidden"] => @declare_layer(line, line.name(name), :hidden)
    ["layer", ..] => fail line.mistake("expected: layer NAME [hidden]")
    ["furniture" | "symbol", word, ..] => {
      name = line.name(word)
      if @ids.has(name) { fail line.mistake("there's already a symbol named '{name}'") }
      id = @ids.size
      @ids[name] = id
    }
    else => {}
  }
}

fn Reader.declare_layer(edit self, line: Line, name: Name, visibility: Visibility) {
  if @draft.layers.has(name) { fail line.mistake("there's already a layer named '{name}'") }
  @draft.layers[name] = visibility
}

fn Reader.read(edit self, line: Line) {
  match line.words {
    ["place", ..] => {
      placement = @placement(line)
      if edit @open is some(open) {
        open.parts.push(placement)
      } else {
        @draft.placements.push(placement)
      }
    }
    ["end"] => {
      open = @open.take() else fail line.mistake("there's no symbol to end")
      @draft.symbols.push(Symbol { name: open.name, body: :group(open.parts) })
    }
    _ if @open is not none => fail line.mistake("expected 'place' or 'end' inside a symbol")
    ["symbol", name] => @open = OpenSymbol { line: line.number, name: line.name(name) }
    ["symbol", ..] => fail line.mistake("expected: symbol NAME")
    ["furniture", ..] => @draft.symbols.push(line.furniture())
    ["layer", ..] => {}
    else => fail line.mistake("expected 'layer', 'furniture', 'symbol' or 'place'")
  }
}

const place_usage = "expected: place SYMBOL [at X,Y] [turn DEGREES] [mirror] [on LAYER]..."

fn Reader.placement(self, line: Line) -> Placement {
  [_, word, ..] = line.words else fail line.mistake(place_usage)
  name = line.name(word)
  symbol = @ids.get(name) else fail line.mistake("there's no symbol named '{name}'")

  var pose = Pose {}, layers = List<Name>(), given = Set<Str>(), rest = line.words[2..]
  while rest is [option, ..] {
    if option != "on" and not given.add(option) { fail line.mistake("'{option}' is given twice") }
    match rest {
      ["mirror", ..] => pose.is_mirrored = true
      ["at", position, ..] => {
        (x, y) = parse_position(position) else fail line.mistake("'at' {position_rule}")
        pose = Pose { ..pose, x, y }
      }
      ["turn", degrees, ..] => {
        pose.turns = parse_turns(degrees) else fail line.mistake("'turn' {turn_rule}")
      }
      ["on", layer, ..] => layers.push(@known_layer(line, line.name(layer)))
      else => fail line.mistake(place_usage)
    }

    rest = rest[if option == "mirror" { 1 } else { 2 }..]
  }

  Placement { symbol, pose, layers: plan.layers_of(layers) }
}

fn Reader.known_layer(self, line: Line, name: Name) -> Name {
  if not @draft.layers.has(name) { fail line.mistake("there's no layer named '{name}'") }
  name
}

const furniture_usage = "expected: furniture NAME WIDTHxDEPTH [DESCRIPTION], or furniture NAME round DIAMETER [DESCRIPTION]"

fn Line.furniture(self) -> Symbol {
  (shape, rest) = match @words {
    [_, _, "round", diameter, ..] => (Shape.round(@length(diameter)), @words[4..])
    [_, _, size, ..] if size.cut('x') is (width, some(depth)) =>
      (Shape.rectangle(@length(width), @length(depth)), @words[3..])
    else => fail @mistake(furniture_usage)
  }

  name = @name(@words[1])
  description = match rest {
    [] => name
    [word] => @name(word)
    else => fail @mistake("a description of several words needs quotes")
  }

  Symbol { name, body: :furniture(Piece { description, shape }) }
}

fn Line.length(self, word: Str) -> Length {
  if word.to_int() is some(number) and Length.of(number) is some(length) { return length }
  fail @mistake("a size has to be a whole number of millimeters above 0")
}

fn Line.name(self, word: Str) -> Name {
  Name.of(word)
    else fail @mistake("a name or description can't be blank or hold control characters")
}

fn Line.mistake(self, message: Str) -> Mistake { Mistake { line: @number, message } }

pub const position_rule = "has to be X,Y in whole millimeters"

pub fn parse_position(text: Str) -> (Int, Int)? {
  (x, y) = text.cut(',')
  (try x.to_int(), try (try y).to_int())
}

pub const turn_rule = "has to be a multiple of 90 degrees"

pub fn parse_turns(text: Str) -> Turns? {
  degrees = try text.to_int()
  if degrees % 90 == 0 { (degrees / 90).floor_mod(4) } else { none }
}
