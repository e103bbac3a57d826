import ./model
import ./samples { doublings }
import ./source

const chair = Piece { description: "chair", shape: :rectangle(450, 450) }

fn chairs_in(lines: Str) -> Int {
  furniture(source.parse("furniture chair 450x450\n{lines}")).get(chair) else 0
}

test "nested placements multiply, and what's only defined isn't counted" {
  expect chairs_in("{doublings("place chair", 3)}place s3\nplace s1\nplace chair") == 11
  expect furniture(source.parse("furniture chair 450x450")).is_empty()
}

test "a hidden layer hides all that's inside it, at any depth" {
  lines = "layer off hidden\nlayer on\nsymbol pair\nplace chair on on\nplace chair on off\nend\n"
  expect chairs_in("{lines}place pair") == 1
  expect chairs_in("{lines}place pair on on") == 1
  expect chairs_in("{lines}place pair on off") == 0
  expect chairs_in("{lines}place pair on on on off") == 0
}

test "two symbols for the same piece are counted together" {
  expect chairs_in("furniture seat 450x450 chair\nplace seat\nplace chair") == 2
}

test "a huge count is exact, and one that's too large is refused" {
  expect chairs_in("{doublings("place chair", 70)}place s62") == 1 << 62
  expect chairs_in("{doublings("place chair", 70)}place s63") fails TooMany {}

  // Each of the two symbols for this piece is in range, but their sum isn't.
  seats = doublings("place chair\nplace seat", 62)
  expect chairs_in("furniture seat 450x450 chair\n{seats}place s62") fails TooMany {}
}

test "the limit is the largest Int, and only what's placed and visible counts toward it" {
  all_levels = List.filled_by(63, level => "place s{level}\n").join("")
  expect chairs_in("{doublings("place chair", 62)}{all_levels}") == Int.max_value()
  expect chairs_in("{doublings("place chair", 62)}{all_levels}place chair") fails TooMany {}
  expect chairs_in("layer off hidden\n{doublings("place chair", 70)}place s70 on off\nplace chair")
    == 1

  // A symbol that holds no furniture has the same limit.
  empty = doublings("", 63)
  expect chairs_in("{empty}place s62") == 0
  expect chairs_in("{empty}place s63") fails TooMany {}
}

test "the count agrees with visiting every piece" (recipe: model.Recipe) {
  floor = recipe.plan()
  expect furniture(floor) == model.counts(floor)
}
