test "every kind of line is read, and a name can be used above its definition" {
  read = parse("""
    place pair mirror on rain turn -90 at -5,7 on dinner on rain  # the bride's idea

    symbol pair
      place chair
      place 'cake table' at 600,0
    end
    furniture chair 450x400 "Gold chair"
    furniture 'cake table' round 900
    layer rain hidden
    layer dinner
    """)

  expect read.layers == Map.of_pairs([("rain", Visibility.hidden), ("dinner", Visibility.shown)])
  expect read.symbols.map(symbol => symbol.name) == ["chair", "cake table", "pair"]
  expect read.symbols.map(symbol => symbol.body) == [
    :furniture(Piece { description: "Gold chair", shape: :rectangle(450, 400) }),
    :furniture(Piece { description: "cake table", shape: :round(900) }),
    :group([Placement { symbol: 0 }, Placement { symbol: 1, pose: Pose { x: 600 } }]),
  ]

  pose = Pose { x: -5, y: 7, turns: 3, is_mirrored: true }
  expect read.placements == [Placement { symbol: 2, pose, layers: ["dinner", "rain"] }]
}

test "a file from a Windows editor is read, and so is an empty one" {
  expect parse("\u{feff}furniture c 1x1\r\nplace c\r\n") == parse("furniture c 1x1\nplace c")
  expect parse("").symbols.is_empty()
}

test "a comment can't swallow the lines after it, in a file whose lines end with CR alone" {
  expect parse("# The main hall\rfurniture c 1x1\rplace c\r") fails Mistake { line: 1, .. }
}

// Reads these lines after one that defines `c`.
fn mistake_in(lines: Str) -> Text {
  _ = parse("furniture c 1x1\n{lines}") catch e { return "{e}" }
  "none"
}

test mistake_in {
  "sofa"                         => "line 2: expected 'layer', 'furniture', 'symbol' or 'place'"
  "place 'c"                     => "line 2: a quote or a backslash is left open"
  "place c # one\u{2028}place c" => "line 2: a line has to end with LF or CR LF"
  "place c # one\r\r\nplace c"   => "none"
  "place"                        => "line 2: {place_usage}"
  "place c at"                   => "line 2: {place_usage}"
  "place c sideways"             => "line 2: {place_usage}"
  "place d"                      => "line 2: there's no symbol named 'd'"
  "place c on rain"              => "line 2: there's no layer named 'rain'"
  "place c at 1.5,2"             => "line 2: 'at' has to be X,Y in whole millimeters"
  "place c at 1"                 => "line 2: 'at' has to be X,Y in whole millimeters"
  "place c turn 45"              => "line 2: 'turn' has to be a multiple of 90 degrees"
  "place c mirror mirror"        => "line 2: 'mirror' is given twice"
  "layer a visible"              => "line 2: expected: layer NAME [hidden]"
  "layer a\nlayer a hidden"      => "line 3: there's already a layer named 'a'"
  "layer ''"                     => "line 2: a name or description can't be blank or hold control characters"
  "layer $'a\\nb'"               => "line 2: a name or description can't be blank or hold control characters"
  "furniture d"                  => "line 2: {furniture_usage}"
  "furniture d 0x5"              => "line 2: a size has to be a whole number of millimeters above 0"
  "furniture d round -5"         => "line 2: a size has to be a whole number of millimeters above 0"
  "furniture d 1x1 Gold chair"   => "line 2: a description of several words needs quotes"
  "symbol c\nend"                => "line 2: there's already a symbol named 'c'"
  "symbol head table\nend"       => "line 2: expected: symbol NAME"
  "symbol a\nplace c"            => "line 2: this symbol has no 'end'"
  "symbol a\nsymbol b"           => "line 3: expected 'place' or 'end' inside a symbol"
  "end"                          => "line 2: there's no symbol to end"
  "symbol a\nplace b\nend\nsymbol b\nplace a\nend" => "the symbol 'a' contains itself: a > b > a"
}
