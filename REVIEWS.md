# Reviews

## 2027-01-07, at a6a10b3: no bug found
Tried on the built program:
- 12,800 random imports, swaps, breakups, purges and layer changes, on 1,600 pairs of plans, against a
  separately written model. Names held keywords, quotes, `#`, markup, accents and clashes such as
  `chair-2-2`. The plans, counts, exit codes, piece lists and overlaps all agreed with it, and `show`
  then `build` always gave the same bytes.
- Text with odd line ends, byte order marks and the largest numbers. A plan cut short at every byte,
  and 2,500 changed ones with a good checksum. Nothing panicked.
- Symbolic and hard links, pipes and devices as input and output, a plan imported into itself, a full or
  closed output, and 60 runs on one plan at once, all of which took effect.
- 2,500 random drawings, whose shapes were measured against their grid and list. There was no SVG
  viewer, so none was looked at. Drawings of 10000 pieces, of 200,000 hidden layers, and of a 2 MB
  description each took under 2 s.

### For the owner to decide
Each of these follows a rule in README.md or NOTES.md, but could hurt a user.
1. **An import can make one symbol out of two, and `swap` then can't tell them apart.** Let OTHER place
   a `guest` and a `vip`, both `450x450 Gold`, and a `throne`. Let PLAN define its own, white, `guest`
   and `vip`. Import OTHER twice. The first time they become `guest-2` and `vip-2`, but the second
   says `merged 'vip' with the matching 'guest-2'`. So `swap PLAN vip-2 throne` changes only one of the
   two VIP seats, and the count has 3 Gold and 3 Throne where a user would expect 2 and 4. Likewise, if
   PLAN has a matching `chair`, one import turns both into `chair`. That's the rule of taking the first
   match, but NOTES.md also says "Symbols that come from the same file are never merged with each
   other", which is true only while neither has a match in PLAN. Should they stay apart, or should that
   sentence say less?
2. **Text that's cut short replaces the plan, with no warning.** With examples/hall.txt built as `h`,
   `show h | head -n -2 | build /dev/stdin -o h` exits with 0, and 18 of the 36 chairs are gone for good.
   With `head -c -15`, the last line ends in the middle of a number and is still built: the dance floor
   moves from y = 7000 to 700, loses its hidden layer and is counted.
3. **A slip in `-o` loses an unrelated plan.** `purge hall.plan -o garden.plan` replaces the garden with
   the hall, and doesn't say that it did.
4. **`draw` drops what was added to a drawing by hand,** such as a "Fire exit" label, and doesn't say so.
5. **A symbol can't be swapped for a group that holds it,** as with `swap hall.plan chair side`. It's
   refused with a clear message, and is the open question in NOTES.md. Going from a table to the same
   table with flowers on it still takes editing the text.
