#!/bin/sh
# Gives the built program, $PROGRAM, its input through a pipe, which can only be read once.
set -e
examples=$(dirname "$0")/../examples

cp "$examples/hall.txt" hall.txt
"$PROGRAM" build hall.txt -o hall.plan > /dev/null
"$PROGRAM" build "$examples/garden.txt" -o garden.plan > /dev/null
cp garden.plan rival
mkfifo pipe

# Runs a command that reads the file $1 from `pipe`. Once it has opened that, another program writes
# `rival` over its output. It has to save what it does when it's given the file itself.
check() {
  input=$1
  shift
  "$PROGRAM" $(echo "$@" | sed "s|pipe|$input|") -o wanted.plan > /dev/null 2>&1
  rm -f out.plan
  timeout 20 sh -c 'exec > pipe; cp rival out.plan; cat "$0"' "$input" &
  timeout 20 "$PROGRAM" "$@" -o out.plan > /dev/null 2>&1 || { echo "$* ended with $?"; exit 1; }
  wait
  cmp wanted.plan out.plan
}

check garden.plan import hall.plan pipe
check hall.plan import pipe garden.plan
check hall.plan explode pipe 1
check hall.plan swap pipe chair top
check hall.plan purge pipe
check hall.plan layers pipe --show rain
check hall.txt build pipe

"$PROGRAM" draw garden.plan -o garden.svg > /dev/null
cp garden.svg rival
rm wanted.plan
check hall.plan draw pipe
