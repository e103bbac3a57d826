# Notes

## Open questions about the spec
SPEC.md is a short brief, so these were decided here.
- **Is a name part of a symbol's contents?** No. An imported symbol merges with one that has the same
  contents under any name, so importing a file twice makes no second copy of what was renamed. A
  piece of furniture's contents are its description and its shape, so a gold chair never merges with
  a white one of the same size.
- **What does a plan "really need"?** The furniture that's placed, at any depth, and not hidden. A
  placement is hidden if any layer that it's on is hidden, and so is all that's inside it.
- **What if two plans disagree about a layer?** Layers are matched by name. The plan that's imported
  into keeps its own setting, and the command says so.
- **Is there an existing binary format to match?** None was given, so the format is this program's.

## Rules that must always hold
1. The crew's count is exactly the furniture that stands on the floor: nothing hidden, nothing that's
   only defined, and nothing left out.
2. Breaking up a placement never moves anything or changes the count, whichever layers are hidden
   now or later.
3. An import adds just the arrangement, as it was drawn, and disturbs nothing that was there. So
   symbols merge only when their full contents match.
4. No two symbols in a plan have the same name.
5. No symbol contains itself, however indirectly.
6. Removing unused definitions takes nothing from the plan, not even from a hidden layer.
7. A saved plan reads back as it was, and a command that fails leaves every file as it was.
