# Reviews

## 2027-01-07, at a6a10b3: no bug found
Tried on the built program:
- 12,800 random imports, swaps, breakups, purges and layer changes, on 1,600 pairs of plans, against a
  separately written model. Names held keywords, quotes, `#`, markup, accents and clashes such as
  `chair-2-2`. The plans, counts, exit codes, piece lists and overlaps all agreed with it, and `show`
  then `build` always gave the same bytes.
- Text with odd line ends, byte order marks and the largest numbers. A plan cut short at every byte,
  and 2,500 changed ones with a good checksum. Nothing panicked.
- Symbolic and hard links, pipes and devices as input and output, a plan imported into itself, a full or
  closed output, and 60 runs on one plan at once, all of which took effect.
- 2,500 random drawings, whose shapes were measured against their grid and list. There was no SVG
  viewer, so none was looked at. Drawings of 10000 pieces, of 200,000 hidden layers, and of a 2 MB
  description each took under 2 s.

### For the owner to decide
Each of these follows a rule in README.md or NOTES.md, but could hurt a user.
1. **An import can make one symbol out of two, and `swap` then can't tell them apart.** Let OTHER place
   a `guest` and a `vip`, both `450x450 Gold`, and a `throne`. Let PLAN define its own, white, `guest`
   and `vip`. Import OTHER twice. The first time they become `guest-2` and `vip-2`, but the second
   says `merged 'vip' with the matching 'guest-2'`. So `swap PLAN vip-2 throne` changes only one of the
   two VIP seats, and the count has 3 Gold and 3 Throne where a user would expect 2 and 4. Likewise, if
   PLAN has a matching `chair`, one import turns both into `chair`. That's the rule of taking the first
   match, but NOTES.md also says "Symbols that come from the same file are never merged with each
   other", which is true only while neither has a match in PLAN. Should they stay apart, or should that
   sentence say less?
2. **Text that's cut short replaces the plan, with no warning.** With examples/hall.txt built as `h`,
   `show h | head -n -2 | build /dev/stdin -o h` exits with 0, and 18 of the 36 chairs are gone for good.
   With `head -c -15`, the last line ends in the middle of a number and is still built: the dance floor
   moves from y = 7000 to 700, loses its hidden layer and is counted.
3. **A slip in `-o` loses an unrelated plan.** `purge hall.plan -o garden.plan` replaces the garden with
   the hall, and doesn't say that it did.
4. **`draw` drops what was added to a drawing by hand,** such as a "Fire exit" label, and doesn't say so.
5. **A symbol can't be swapped for a group that holds it,** as with `swap hall.plan chair side`. It's
   refused with a clear message, and is the open question in NOTES.md. Going from a table to the same
   table with flowers on it still takes editing the text.

## 2027-01-07, at 085bf13: two bugs, both in the drawing
This looked where the review above didn't. Tried on the built program:
- Looking at drawings of realistic rooms, with seat pads, screens, a marquee and 46 kinds of furniture.
  There's still no SVG viewer here, so I drew them with a small renderer of my own, in the DejaVu fonts.
  Both bugs can also be seen in the SVG's coordinates. In 600 random rooms where no pieces overlap, no
  number covered another.
- Every Unicode character that a description may hold, through `build`, `show`, the list and an XML
  parser's reading of the key. All came out as NOTES.md says.
- About 45 odd command lines, with negative numbers, missing values, names like options, and file names
  that are very long or aren't UTF-8.
- 200 signals sent during imports, limits on file size and open files, a closed or full standard error,
  45 runs at once on one plan by three paths, and two plans imported into each other at once. No plan was
  damaged, no finished change was lost, and a plan kept its permissions.
- 50,000 layers on one placement, and 50,000 clashes named `c`, `c-2`, `c-3` and so on. No command took 1 s.

### Bugs
For each, add the lines to the end of examples/wedding.txt, `build` it, and `draw` it with `--allow 75`.
The printed list is right in both.

1. **With just two pieces on one spot, their numbers are printed over each other, and can't be read.**

       furniture pad 400x400 'Seat pad'
       place pad at 17200,370

   - Right: the chair's 198 and the pad's 230 can both be read. NOTES.md says that a number "moves off
     its center to avoid a smaller piece or another number", and "Only in a heap do numbers cover each
     other". A pad on a chair isn't a heap, and there's empty floor next to it.
   - Seen: both are printed at the chair's center, in fonts of 2.9 and 2.6 mm, and enlarging doesn't help.
     With a pad on every chair, that happens to 152 of the 200.
   - A chair that's doubled by mistake does it too. With only `place chair at 17210,370` added, 198 and
     199 are printed 0.1 mm apart. Those are the numbers that `Overlapping pieces: 198, 199` sends the
     user to look for.

2. **A thin piece has no thick edge, so the drawing doesn't show which way it faces.**

       furniture screen 3000x50
       place screen at 7000,13500

   - Right: its upper edge is thick, or its lower one with `turn 180`. README.md and the key both say "A
     rectangle faces its thick edge", and the ticket for `draw` asked that a rectangle mark that edge.
   - Seen: the two drawings are the same in every pixel at 600 dpi, though the list says `up` for one and
     `down` for the other. The SVG has a mark, but it's 0.067 mm thick and lies wholly within the black
     outline, so enlarging doesn't help. A depth of 80 mm is no better. So from the drawing, the crew
     can't tell the front of a screen, a backdrop or a seating chart from its back.

### For the owner to decide
The five points above still stand. These also follow the rules, but could hurt a user.

6. **A marquee or a carpet makes the overlap warning useless, and hides the grid.** Add
   `furniture tent 26000x15000 Marquee` and `place tent at 13000,7000` to the wedding. All 230 pieces are
   red and listed as overlapping, so a real clash wouldn't stand out. The grid shows only outside the
   marquee. Hiding it on a layer cures both, but takes it out of the count. Should there be furniture
   that other pieces may stand on?
7. **An import counts furniture on `Rain` while the plan's `rain` is hidden.** Put a table of
   examples/garden.txt on a shown layer `Rain`, and import that into the hall. The table and its chairs
   are counted, and the sheet still ends with `Hidden layers, not counted: rain`. Names are compared
   exactly, and standard error does say `added the layer 'Rain', which is shown`. But it's the same
   miscount as `--on rian` gave, which is now refused. Should layers that differ only in case get a warning?
