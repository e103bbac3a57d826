# Notes

## Open questions about the spec
None.

## Rules that must always hold
1. The crew's count is exactly the furniture that stands on the floor: nothing hidden, nothing that's
   only defined, and nothing left out.
2. Breaking up a placement never moves anything or changes the count, whichever layers are hidden
   now or later.
3. An import adds just the arrangement, as it was drawn, and disturbs nothing that was there. So
   symbols merge only when their full contents match.
4. No two symbols in a plan have the same name.
5. No symbol contains itself, however indirectly.
6. Removing unused definitions takes nothing from the plan, not even from a hidden layer.
7. A saved plan reads back as it was. Neither a plan nor a drawing is ever half written. A refused
   command changes no file, and a run that may have changed one is never reported as refused.
8. A plan defines every layer that it uses, and only `layers` changes the setting of one.
9. Adding a layer moves nothing, and changes neither the count nor another layer's setting.
10. Empty text never replaces a plan that has anything in it.
11. An import never makes up a layer that neither plan has.
12. The drawing and the list have exactly the counted furniture, each piece once, where it stands.
13. A piece is reported as overlapping just when it overlaps another.
14. Breaking up a placement changes neither the list nor the drawing.
15. `draw` replaces nothing but an empty file or one of its own drawings, so never a plan.
16. A swap changes only which symbol is placed. Each placement keeps its number, position, mirror, turn
    and layers.
17. Furniture that doesn't come from a placement of OLD stays exactly as it was in a swap, hidden or not.
18. Importing the same arrangement twice in a row places the same symbols both times, and the second
    import defines none.
19. In a room with no heap, no number covers another. A heap is more than four pieces on one spot.
20. The drawing shows which way every rectangle faces.

## Other rules
- What a plan "really needs" is the furniture that's placed, at any depth, and not hidden. A placement
  is hidden if any layer that it's on is hidden, and so is all that's inside it.
- A name isn't part of a symbol's contents. An imported symbol merges with one that has the same
  contents under any name, so importing a file twice makes no second copy of what was renamed. A
  piece of furniture's contents are its description and its shape, so a gold chair never merges with
  a white one of the same size.
- A symbol that clashes becomes the first of NAME-2, NAME-3 and so on that neither plan has. Its
  furniture keeps its description, so the crew's count doesn't show the new name.
- The order of a symbol's parts doesn't matter to a match, but their nesting and their layers do.
- Two symbols of one file that match each other are both added if the plan has no match for them. If
  it has, they can both merge with the same one. README.md says which match is used.
- When a match is chosen, NAME-2, NAME-3 and so on have no upper limit. NAME-1 and NAME-02 aren't among
  them, and the order of `show` decides between them, whatever their numbers.
- An import matches layers by name. If the two plans disagree about one, the plan that's imported
  into keeps its own setting, and the command says so.
- `import --on` is refused unless one of the two plans defines the layer, even if the import would
  place nothing. A layer that only the other plan defines comes with that plan's setting.
- `layers --add` makes a layer that's shown, and leaves one that the plan already has as it is. Layers
  are added before `--hide` and `--show` take effect, whatever the order of the options. Those two
  refuse a layer that's neither in the plan nor being added. A purge removes an added layer if nothing
  uses it.
- A part that's broken out stays on its own layers, and is put on those of the placement too. The
  parts take its place in the list, so the numbers of later placements change.
- A single piece of furniture can't be broken up.
- A symbol that contains itself is rejected even if it's never placed, or is on a hidden layer.
- A swap is refused when NEW contains OLD, even if NEW is never placed or OLD is hidden in it.
- A swap also changes the symbols that are only defined, so a placement of OLD in one of those is
  something to swap.
- `show` lists each symbol after those that it's made of, so a swap can change the order of the
  definitions, just as editing the text and building it would.
- A swap's names are looked up first, OLD and then NEW, and the first that's missing is reported. So a
  missing name is refused even if there would be nothing to swap, and a blank one counts as missing.
- Text can only use a layer that it defines, so that a typo can't put hidden furniture in the count.
- Lines of text end with LF or CR LF. Any other line break within a line is refused, so that a
  comment can't hide what an editor shows as the next line.
- Names and descriptions are compared exactly, so `Chair` isn't `chair`. They can't be blank or hold
  control characters.
- The count has a row for each description and size, sorted by description.
- Each placement's own position, and the number of times that any symbol is placed, have to fit in a
  signed 64-bit number. A command that would go past that is refused. A nested part may stand further
  out, but then can't be broken out. What's hidden or never placed doesn't count toward the number of
  times, so showing a layer can be refused.
- `--symbol`, `--at`, `--turn`, `--allow` and `-o` can't be given twice. A second `--mirror` changes nothing.
- Where a command saves a plan, `-o` may name the plan that's being changed, or any other plan, which
  it replaces. It won't replace the plan that's imported from, or a file that doesn't begin as a plan
  does, such as a drawing. An empty file is replaced.
- `-o` may replace a damaged plan, other than from empty text, so that it can be built again. Any file
  that begins with `VENUEFP1` is taken for a plan there.
- The binary format is this program's own. A plan's file is the 8 bytes `VENUEFP1`, then the plan in
  Stet's byte format, then the CRC-32 of both, low byte first.
- Any file that begins with a drawing's first two lines is taken for one, so `draw` replaces a drawing
  that was edited further down. The second line is a comment that says so.
- The limit of 1000000 mm is on where a piece ends up. The symbols that hold it may stand anywhere.
  A plan that breaks both of `draw`'s limits is refused for its number of pieces.
- A piece that stands wholly on another, as a chair on a dance floor does, overlaps it by the whole
  way to the nearest edge.
- The list's numbers and positions have no thousands separators.
- In the drawing, "larger" goes by area.
- A piece's number is on the piece, and moves off its center to avoid a smaller piece or another
  number. A piece that's too small for a readable number has it alongside, if there's space. Pieces
  with the same outline share it, with their numbers in rows.
- Where one piece's number would leave too little space for that of a piece beneath it, the two go in
  rows on the part that the pieces have in common. A number with no gap left on its piece goes next to it.
- Pieces that only touch don't make a heap, and `--allow` has no bearing on what's one.
- A rectangle has an arrow if no part of its thick edge can be seen that's half as thick again as its
  outline. The arrow stands on the middle of that edge. To keep off another arrow or a small piece, it
  moves along the edge, then back onto its piece, and then shrinks.
- In a heap, every rectangle still has its edge or its arrow, but arrows and numbers may lie on them.
- The key gives a row's numbers as a range, such as 4-203. A long description is wrapped and never cut.
  U+FFFE and U+FFFF, which SVG can't hold, are drawn as U+FFFD.
