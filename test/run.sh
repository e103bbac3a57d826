#!/bin/sh
# Takes the built program, $PROGRAM, through each command on the examples. It runs in an empty folder.
set -e
examples=$(dirname "$0")/../examples

"$PROGRAM" build "$examples/hall.txt" -o hall.plan > /dev/null
"$PROGRAM" build "$examples/garden.txt" -o garden.plan > /dev/null
"$PROGRAM" import hall.plan garden.plan --symbol table --at 7500,11000 --turn 180 -o wedding.plan \
  > crew 2> notes

diff - crew <<END
Count  Furniture      Size
    7  Banquet table  1800 x 750 mm
    2  Folding chair  400 x 420 mm
   36  Gold chair     450 x 450 mm
Hidden layers, not counted: rain
END
diff - notes <<END
renamed 'chair' to 'chair-2'
merged 'top' with the matching 'top'
renamed 'table' to 'table-2'
END

# The crew gets the count and the list that README.md shows.
"$PROGRAM" count wedding.plan | diff crew -
"$PROGRAM" draw wedding.plan -o wedding.svg > list
[ "$(grep -c ' mm' list)" = 45 ]
head -n 4 list > top
diff - top <<END
Piece      X      Y  Faces  Furniture      Size
    1   7500  11000  down   Banquet table  1800 x 750 mm
    2   1900   2000  up     Banquet table  1800 x 750 mm
    3   3700   2000  up     Banquet table  1800 x 750 mm
END

# Once both rows are broken up, nothing uses their symbol. The count stays the same throughout.
"$PROGRAM" explode wedding.plan 2 -o wedding.plan | diff crew -
"$PROGRAM" explode wedding.plan 1 -o wedding.plan | diff crew -
"$PROGRAM" purge wedding.plan -o wedding.plan 2> notes | diff crew -
echo "removed the symbol 'row'" | diff - notes
"$PROGRAM" show wedding.plan | grep -qxF 'place table at 13100,2000 mirror  # 4'
"$PROGRAM" layers wedding.plan --show rain -o wet.plan | grep -q '1  Dance floor'

# The garden's chairs become the hall's own.
"$PROGRAM" swap wedding.plan chair-2 chair -o gold.plan > gold 2> notes
echo "swapped 'chair-2' for 'chair'" | diff - notes
diff - gold <<END
Count  Furniture      Size
    7  Banquet table  1800 x 750 mm
   38  Gold chair     450 x 450 mm
Hidden layers, not counted: rain
END

# A listing builds the same file again, even from a pipe.
"$PROGRAM" show wedding.plan | "$PROGRAM" build /dev/stdin -o again.plan > /dev/null
cmp wedding.plan again.plan

# If a step of an edit fails, its empty output doesn't replace the plan.
code=0
"$PROGRAM" show wedding.plan | sed 's/(/' 2> /dev/null \
  | "$PROGRAM" build /dev/stdin -o wedding.plan > printed 2> notes || code=$?
[ "$code" = 1 ]
[ ! -s printed ]
grep -q 'the text is empty' notes
cmp wedding.plan again.plan

# The wedding is drawn the same, with no overlaps, once a wing of it is broken up.
"$PROGRAM" build "$examples/wedding.txt" -o party.plan > /dev/null
"$PROGRAM" draw party.plan -o party.svg > list
[ "$(grep -c 'Gold chair' list)" = 200 ]
[ "$(tail -n 1 list)" = 'Hidden layers, not counted: rain' ]
"$PROGRAM" explode party.plan 2 -o parts.plan > /dev/null
"$PROGRAM" draw parts.plan -o parts.svg | diff list -
cmp party.svg parts.svg

# Imports into one plan at the same time are all kept.
for _ in 1 2 3 4 5 6 7 8; do
  "$PROGRAM" import hall.plan garden.plan --symbol cake -o hall.plan > /dev/null 2>&1 &
done
wait
"$PROGRAM" count hall.plan | grep -q ' 8  Cake table'
