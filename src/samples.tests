// Text that the tests of several modules build plans from.

// Defines the symbol s0 with these lines, and each symbol from s1 up to the last level as two of
// the one before.
pub fn doublings(bottom: Str, levels: Int) -> Text {
  var text = "symbol s0\n{bottom}\nend\n"
  for level in 1..=levels {
    text.add("symbol s{level}\nplace s{level - 1}\nplace s{level - 1}\nend\n")
  }

  text
}
