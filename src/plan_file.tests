import codec
import ./count
import ./draft { Flaw }
import ./listing
import ./model
import ./plan { Placement, Symbol }
import ./source

fn sample() -> List<u8> {
  encode(source.parse("""
    layer rain hidden
    furniture chair 450x450 'Gold chair'
    furniture top round 1500
    symbol table
      place top
      place chair at 0,-900 turn 180 mirror on rain
    end
    place table at 3000,4000
    """))
}

test "a plan reads back as it was" (recipe: model.Recipe) {
  expect decode(encode(recipe.plan())) == recipe.plan()
}

test "a file from the first version is still read" {
  hex = """
    56454e554546503183e81ea73459a962447261696ec02107a202df30dfa243746f70c135de82060fe5444554
    61626c65c130ad19dc05446e6f6f6bc13541a103e81e2aa263a761447261696e0084bc5270678badf8b20101
    0526a103e81e2aa263a7600184bc5270678badf8b200000000fec21614
    """
  file = codec.from_hex(hex.replace("\n", "")) else panic("that's hex")
  expect decode(file) == source.parse("""
    layer rain hidden
    furniture top round 1500 Table
    symbol nook
      place top at 5,-7 mirror turn 90 on rain
    end
    place nook
    """)
}

test "a file with any bit changed is refused" {
  for at in 0..sample().size {
    for bit in 0..8 {
      var file = sample()
      file[at] ^= u8(1) << bit
      if at < 8 {
        expect decode(file) fails Unreadable.not_a_plan
      } else {
        expect decode(file) fails Unreadable.damaged
      }
    }
  }
}

test "a file that's cut short or has bytes added is refused" {
  file = sample()
  expect decode([]) fails Unreadable.not_a_plan
  for size in 8..file.size { expect decode(file[..size]) fails Unreadable.damaged }
  expect decode(file + [0]) fails Unreadable.damaged
}

test "a file with a good checksum is still refused if it holds something else" {
  var file = concat([signature, "seating chart"])
  file.put_le32(crc.crc32(0, file))
  expect decode(file) fails Unreadable.damaged
}

test "a file with a good checksum is still rejected if a symbol contains itself" {
  symbols: List<Symbol> = [
    Symbol { name: "a", body: :group([Placement { symbol: 1 }]) },
    Symbol { name: "b", body: :group([Placement { symbol: 0 }]) },
  ]

  file = encode_draft(Draft { layers: Map(), symbols, placements: [] })
  expect decode(file) fails Flaw.contains_itself(["a", "b", "a"])
}

test "any contents are refused, or give a plan that reads back" (contents: Draft) {
  floor = decode(encode_draft(contents)) catch Flaw(_) { return }
  expect decode(encode(floor)) == floor
}

// The checksum stops nearly all damage before it's parsed, so here it's made good again.
test "a sample with any byte changed and a good checksum is refused, or gives a sound plan" {
  whole = sample()
  for at in signature.size..whole.size - checksum_size {
    for byte in 0..256 {
      var file = copy whole[..whole.size - checksum_size]
      file[at] = u8(byte)
      file.put_le32(crc.crc32(0, file))
      floor = decode(file) catch _ { continue }
      expect source.parse(listing.text(floor)) == floor
      expect count.furniture(floor) == model.counts(floor)
    }
  }
}
