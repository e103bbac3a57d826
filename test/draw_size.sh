#!/bin/sh
# Has the built program, $PROGRAM, draw as many pieces as it allows, in the ways that are most work.
set -e
seconds=30

# Draws the plan that's described on standard input, which has 10000 pieces.
draw() {
  "$PROGRAM" build /dev/stdin -o plan > /dev/null
  timeout "$seconds" "$PROGRAM" draw plan -o plan.svg "$@" > list
  [ "$(grep -c ' mm' list)" = 10000 ]
  [ "$(grep -c -e '^<rect' -e '^<circle' plan.svg)" = 10000 ]
}

# 100 rows of 100 pieces of size $1, which are $2 mm apart.
square() {
  awk -v size="$1" -v step="$2" 'BEGIN {
    print "furniture a", size
    for (i = 0; i < 10000; i++) printf "place a at %d,%d\n", i % 100 * step, int(i / 100) * step
  }'
}

start=$(date +%s)
square 450x450 450 | draw
[ "$(grep -c '^Overlapping' list)" = 0 ]
square 1x1 10000 | draw
square 'round 900' 1 | draw --allow 900
[ "$(grep -c '^Overlapping' list)" = 0 ]
square 450x450 0 | draw
[ "$(tail -n 1 list | tr -cd , | wc -c)" -eq 9999 ]

# These have no heap, so there's a full search for each number and arrow: chairs four deep, screens
# that cross on a floor, and the smallest pieces side by side in the largest room.
seconds=90
square 450x450 225 | draw
awk 'BEGIN {
  print "furniture a 100000x10\nfurniture b 100000x100000\nplace b at 50000,50000\nplace a"
  for (i = 1; i < 5000; i++) printf "place a at 50000,%d\nplace a at %d,50000 turn 90\n", 20 * i, 20 * i
}' | draw
[ "$(grep -c '^<polyline' plan.svg)" -ge 9999 ]
{ square 1x1 1 | sed '$d'; echo 'place a at 999000,999000'; } | draw
[ "$(grep -c '^<polyline' plan.svg)" = 10000 ]
seconds=30

# Each piece has a row of the key, and lies beneath all the smaller ones.
awk 'BEGIN {
  for (i = 1; i <= 10000; i++) printf "furniture f%d %dx%d\nplace f%d\n", i, 200 * i, 200 * i, i
}' | draw

# Each piece is at the bottom of 100,000 nested symbols.
awk 'BEGIN {
  print "furniture s0 450x450"
  for (i = 1; i <= 100000; i++) printf "symbol s%d\nplace s%d at 1,0 turn 90\nend\n", i, i - 1
  for (i = 0; i < 10000; i++) printf "place s100000 at %d,%d\n", i % 100 * 500, int(i / 100) * 500
}' | draw

# Billions of billions are refused at once.
awk 'BEGIN {
  print "furniture s0 450x450\nplace s62"
  for (i = 1; i <= 62; i++) printf "symbol s%d\nplace s%d\nplace s%d\nend\n", i, i - 1, i - 1
}' | "$PROGRAM" build /dev/stdin -o plan > /dev/null
code=0
timeout 10 "$PROGRAM" draw plan -o huge.svg 2> notes || code=$?
[ "$code" = 1 ]
[ ! -e huge.svg ]
grep -q 10000 notes
echo "drawings of 10000 pieces took $(( $(date +%s) - start )) s"
