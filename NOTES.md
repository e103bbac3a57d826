# Notes

## Open questions about the spec
None.

## Rules that must always hold
1. The count, the list and the drawing have exactly the furniture that stands on the floor: nothing
   hidden, nothing that's only defined, and nothing left out. Each piece is listed and drawn once, where
   it stands.
2. Breaking up a placement never moves anything, and changes neither the count, the list nor the
   drawing, whichever layers are hidden now or later.
3. An import adds just the arrangement, as it was drawn, and disturbs nothing that was there. So
   symbols merge only when their full contents match.
4. Importing the same arrangement twice in a row places the same symbols both times, and the second
   import defines none.
5. A swap changes only which symbol is placed. Each placement keeps its number, position, mirror, turn
   and layers, and furniture that doesn't come from a placement of OLD stays as it was, hidden or not.
6. Removing unused definitions takes nothing from the plan, not even from a hidden layer.
7. No two symbols in a plan have the same name.
8. No symbol contains itself, however indirectly, even if it's hidden or never placed.
9. A plan defines every layer that it uses, and an import never makes up one that neither plan has.
   Only `layers` changes a layer's setting. Adding a layer moves nothing, and changes neither the count
   nor another layer's setting.
10. A saved plan reads back as it was. Neither a plan nor a drawing is ever half written. A refused
    command changes no file, and a run that may have changed one is never reported as refused.
11. Empty text never replaces a plan that has anything in it. `draw` replaces nothing but an empty file
    or one of its own drawings, so never a plan.
12. A piece is reported as overlapping just when it overlaps another.
13. In a room with no heap, no number covers another. A heap is more than four pieces on one spot.
14. The drawing shows which way every rectangle faces.

## Other rules
### Plans and their text
- A placement that's hidden hides all that's inside it.
- Text can only use a layer that it defines, so that a typo can't put hidden furniture in the count.
- Lines of text end with LF or CR LF. Any other line break within a line is refused, so that a
  comment can't hide what an editor shows as the next line.
- Names and descriptions are compared exactly, so `Chair` isn't `chair`. They can't be blank or hold
  control characters.
- Each placement's own position, and the number of times that any symbol is placed, have to fit in a
  signed 64-bit number. A command that would go past that is refused. A nested part may stand further
  out, but then can't be broken out. What's hidden or never placed doesn't count toward the number of
  times, so showing a layer can be refused.
- The count has a row for each description and size, sorted by description.
- `show` lists each symbol after those that it's made of, so a swap can change the order of the
  definitions.

### Importing
- A piece of furniture's contents are its description and its shape. A group's are its parts, in any
  order, with their nesting and their layers.
- A symbol that clashes becomes the first of NAME-2, NAME-3 and so on that neither plan has. Its
  furniture keeps its description, so the crew's count doesn't show the new name.
- When a match is chosen, NAME-2, NAME-3 and so on have no upper limit. NAME-1 and NAME-02 aren't among
  them.
- Two symbols of one file that match each other are both added if the plan has no match for them.
- Layers are matched by name. If the two plans disagree about one's setting, the command says so.

### Breaking up and swapping
- A part that's broken out stays on its own layers, and is put on those of the placement too. The
  parts take its place in the list, so the numbers of later placements change.
- A single piece of furniture can't be broken up.
- A placement of OLD in a symbol that's only defined is something to swap too.
- If a plan lacks both OLD and NEW, it's OLD that's reported. A blank name counts as missing.

### Options and files
- `--symbol`, `--at`, `--turn`, `--allow` and `-o` can't be given twice. A second `--mirror` changes nothing.
- Where a command saves a plan, `-o` may name the plan that's being changed, any other plan, a damaged
  plan or an empty file. It won't replace the plan that's imported from, or a file that doesn't begin as
  a plan does, such as a drawing.
- A plan's file is the 8 bytes `VENUEFP1`, then the plan in Stet's byte format, then the CRC-32 of both,
  low byte first. At `-o`, any file that begins with those 8 bytes is taken for a plan.
- Any file that begins with a drawing's first two lines is taken for one, so `draw` replaces a drawing
  that was edited further down. The second line is a comment that says so.

### The list and the drawing
- The limit of 1000000 mm is on where a piece ends up. The symbols that hold it may stand anywhere.
  A plan that breaks both of `draw`'s limits is refused for its number of pieces.
- A piece that stands wholly on another, as a chair on a dance floor does, overlaps it by the whole
  way to the nearest edge.
- The list's numbers and positions have no thousands separators.
- In the drawing, "larger" goes by area.
- A number moves off its piece's center to avoid a smaller piece or another number. It goes next to a
  piece that has no gap left, and next to one that's too small for a readable number, if there's space.
- Pieces with the same outline share it, with their numbers in rows. Where one piece's number would
  leave too little space for that of a piece beneath it, the two go in rows on the part that the pieces
  have in common.
- Pieces that only touch don't make a heap, and `--allow` has no bearing on what's one.
- A rectangle has an arrow if no part of its thick edge can be seen that's half as thick again as its
  outline. The arrow stands on the middle of that edge. To keep off another arrow or a small piece, it
  moves along the edge, then back onto its piece, and then shrinks.
- In a heap, every rectangle still has its thick edge or its arrow, but arrows and numbers may lie on them.
- The key gives a row's numbers as a range, such as 4-203. A long description is wrapped and never cut.
  U+FFFE and U+FFFF, which SVG can't hold, are drawn as U+FFFD.
