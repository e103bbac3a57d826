import ./model
import ./source

// Whether the only two pieces overlap. `second` is a size, and `place` is how it's placed.
fn collide(first: Str, second: Str, place: Str, allowance: Allowance = 0) -> Bool {
  text = "furniture a {first}\nfurniture b {second}\nplace a\nplace b {place}"
  found = find(pieces.numbered(source.parse(text)), allowance)
  expect found.size == 2 and found[0] == found[1]
  found[0]
}

test "touching is fine, and half a millimeter more isn't" {
  expect not collide("450x450", "450x450", "at 450,0")
  expect collide("450x450", "451x450", "at 450,0")
  expect not collide("451x450", "451x450", "at -451,0")
  expect not collide("round 901", "round 901", "at 0,901")
  expect collide("round 901", "round 900", "at 0,900")
  expect collide("1800x750", "round 901", "at 0,-825")
}

test "a turned rectangle has its width along y" {
  expect collide("1800x750", "1800x750", "at 1500,0")
  expect not collide("1800x750", "1800x750", "at 1500,0 turn {each(90, 270)}")
}

test "round pieces have no corners" {
  expect not collide("round 500", "round 500", "at 300,400")
  expect collide("round 500", "round 500", "at 300,399")
  expect not collide("round 1000", "200x200", "at -400,500")
  expect collide("round 1000", "201x200", "at -400,500")
}

test "a piece may be tucked in by just the allowance, in the best direction" {
  expect not collide("1800x750", "450x450", "at 0,525", 75)
  expect collide("1800x750", "450x450", "at 0,525", 74)
  expect not collide("round 600", "round 600", "at 300,400", 100)
  expect collide("round 600", "round 600", "at 300,400", 99)
}

test "a piece that stands on another has to slide all the way off" {
  expect collide("4000x3000", "round 100", "", 1549)
  expect not collide("4000x3000", "round 100", "", 1550)
  expect collide("round 2000000", "round 2", "", 1_000_000)
  expect not collide("round 2000000", "round 2", "at 1,0", 1_000_000)
}

test "a lone piece overlaps nothing, and nor does one on hidden furniture" {
  text = "layer off hidden\nfurniture a 9x9\nplace a\nplace a on off"
  expect find(pieces.numbered(source.parse(text)), 0) == [false]
}

type Small = Int where 0 <= it <= 5
data Sample { x: Small, y: Small, width: Small, depth: Small?, is_turned: Bool }
type Samples = List<Sample> where it.size <= 4

test "a piece is reported just when the model can't slide it clear of another" (
  samples: Samples,
  allowance: Small,
) {
  var text = ""
  for id, sample in samples {
    width = 2 * sample.width + 1 + id % 2
    size = if sample.depth is some(depth) { "{width}x{depth + 1}" } else { "round {width}" }
    turn = if sample.is_turned { 90 } else { 0 }
    text.add("furniture s{id} {size}\nplace s{id} at {sample.x},{sample.y} turn {turn}\n")
  }

  floor = source.parse(text)
  expect find(pieces.numbered(floor), allowance)
    == model.overlapping(model.visible_pieces(floor), allowance)
}
