#!/bin/sh
# Runs each command of the built program on plans that are far deeper and wider than a venue's.
set -e
size=100000

# A chain of symbols, each holding the one before and defined above it, with a chair of size $1 at
# the bottom, and one symbol that holds as many chairs side by side.
plan() {
  awk -v n="$size" -v chair="$1" 'BEGIN {
    for (i = n; i > 0; i--) printf "symbol s%d\nplace s%d at 1,0 turn 90\nend\n", i, i - 1
    print "furniture s0", chair, "Chair"
    print "symbol wide"
    for (i = n; i > 0; i--) printf "place s0 at %d,0\n", i
    printf "end\nplace wide\nplace s%d\n", n
  }'
}

start=$(date +%s)
plan 450x450 > a.txt
plan 400x400 > b.txt
"$PROGRAM" build a.txt -o a > /dev/null
"$PROGRAM" build b.txt -o b > /dev/null

# Every name clashes the first time, and every symbol merges the second time.
"$PROGRAM" import a b -o both 2> notes > /dev/null
[ "$(grep -c '^renamed' notes)" = $((size + 2)) ]
"$PROGRAM" import both b -o both 2> notes > crew
[ "$(grep -c '^merged' notes)" = $((size + 2)) ]
diff - crew <<END
  Count  Furniture  Size
200,002  Chair      400 x 400 mm
100,001  Chair      450 x 450 mm
END

"$PROGRAM" explode both 1 -o both | diff crew -
"$PROGRAM" purge both -o both 2> notes | diff crew -
echo "removed the symbol 'wide'" | diff - notes
"$PROGRAM" layers both --add late -o both | diff crew -
"$PROGRAM" show both > both.txt
"$PROGRAM" build both.txt -o again > /dev/null
"$PROGRAM" count again | diff crew -

# One chain is put at the foot of the other, which is defined before it. It can't go at its own foot.
"$PROGRAM" swap both s0 "s$size-2" -o deep > swapped 2> notes
echo "swapped 's0' for 's$size-2'" | diff - notes
diff - swapped <<END
  Count  Furniture  Size
300,003  Chair      400 x 400 mm
END
code=0
"$PROGRAM" swap both s0 "s$size" -o deep 2> notes || code=$?
[ "$code" = 1 ]
grep -q 'would make it contain itself' notes

# Empty text is refused once the plan that it would replace has been read.
code=0
"$PROGRAM" build /dev/null -o again 2> notes || code=$?
[ "$code" = 1 ]
grep -q 'the text is empty' notes

# A symbol that contains itself by way of the whole chain is rejected.
sed "s/^furniture s0.*/symbol s0/; s/^symbol wide/place s$size/" a.txt | grep -v '^place wide' > loop.txt
code=0
"$PROGRAM" build loop.txt -o loop 2> notes || code=$?
[ "$code" = 1 ]
[ ! -e loop ]
grep -q 'contains itself' notes
echo "plans of $size symbols took $(( $(date +%s) - start )) s"
