import ./draft { Flaw }
import ./model
import ./plan { Placement, Symbol }
import ./source

fn sample() -> List<u8> {
  encode(source.parse("""
    layer rain hidden
    furniture chair 450x450 'Gold chair'
    furniture top round 1500
    symbol table
      place top
      place chair at 0,-900 turn 180 mirror on rain
    end
    place table at 3000,4000
    """))
}

test "a plan reads back as it was" (recipe: model.Recipe) {
  expect decode(encode(recipe.plan())) == recipe.plan()
}

test "a file with any bit changed is refused" {
  for at in 0..sample().size {
    for bit in 0..8 {
      var file = sample()
      file[at] ^= u8(1) << bit
      if at < 8 {
        expect decode(file) fails Unreadable.not_a_plan
      } else {
        expect decode(file) fails Unreadable.damaged
      }
    }
  }
}

test "a file that's cut short or has bytes added is refused" {
  file = sample()
  expect decode([]) fails Unreadable.not_a_plan
  for size in 8..file.size { expect decode(file[..size]) fails Unreadable.damaged }
  expect decode(file + [0]) fails Unreadable.damaged
}

test "a file with a good checksum is still rejected if a symbol contains itself" {
  symbols: List<Symbol> = [
    Symbol { name: "a", body: :group([Placement { symbol: 1 }]) },
    Symbol { name: "b", body: :group([Placement { symbol: 0 }]) },
  ]

  file = encode_draft(Draft { layers: Map(), symbols, placements: [] })
  expect decode(file) fails Flaw.contains_itself(["a", "b", "a"])
}

test "any contents are refused, or give a plan that reads back" (contents: Draft) {
  floor = decode(encode_draft(contents)) catch Flaw(_) { return }
  expect decode(encode(floor)) == floor
}
