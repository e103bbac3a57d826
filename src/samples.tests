// Text that the tests of several modules build plans from.

// Defines the symbol s0 with these lines, and each symbol from s1 up to the last level as two of
// the one before.
pub fn doublings(bottom: Str, levels: Int) -> Text {
  var text = "symbol s0\n{bottom}\nend\n"
  for level in 1..=levels {
    text.add("symbol s{level}\nplace s{level - 1}\nplace s{level - 1}\nend\n")
  }

  text
}

// It has two symbols that match, a doubled chair, a pad on a chair and two thin screens.
pub const white_hall = """
  layer rain hidden
  furniture guest 450x450 'White chair'
  furniture vip 450x450 'White chair'
  furniture pad 400x400 'Seat pad'
  furniture screen 3000x50 Screen
  symbol spare
    place guest on rain
  end
  place guest at 1000,500
  place guest at 1010,500
  place vip at 25000,500
  place pad at 25000,500
  place screen at 7000,13500
  place screen at 19000,13500 turn 180
  """
