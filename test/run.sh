#!/bin/sh
# Runs the built program, $PROGRAM, on a real disk. It starts in an empty folder.
set -eu

"$PROGRAM" plot init 0 0 10 10 --capacity 2
"$PROGRAM" plot plant 1 1 1
"$PROGRAM" plot plant 2 9 1
"$PROGRAM" plot plant 3 9 9
test "$(LC_ALL=C ls -A plot | xargs)" = \
  "register.txt square-ne.txt square-nw.txt square-se.txt square-sw.txt"
test "$("$PROGRAM" plot list | wc -l)" = 3

# Twenty people plant at once, and so split squares under each other.
for tag in $(seq 10 29); do "$PROGRAM" plot plant "$tag" "0.$tag" 2 & done
wait
test "$("$PROGRAM" plot totals)" = "23 planted, 23 alive, 0 dead, 100.0% survival"

# Runs are killed partway through moves that split and rejoin a long chain of squares.
"$PROGRAM" chain init 0 0 1000 1000 --capacity 1
"$PROGRAM" chain plant 1 0 0
"$PROGRAM" chain plant 2 0 0
for round in $(seq 1 60); do
  timeout -s KILL "0.0$(printf %02d "$round")" "$PROGRAM" chain move 2 "0.0$((round % 2))" 0 || true
  test "$("$PROGRAM" chain totals)" = "2 planted, 2 alive, 0 dead, 100.0% survival"
done 2> killed
"$PROGRAM" chain move 2 0 0
test "$(LC_ALL=C ls -A chain | xargs)" = "register.txt square.txt"

# Removals are killed partway through rejoining that chain.
for round in $(seq 1 30); do
  "$PROGRAM" chain plant 3 0.01 0
  timeout -s KILL "0.0$(printf %02d "$round")" "$PROGRAM" chain remove 3 || true
  if "$PROGRAM" chain show 3 > shown; then "$PROGRAM" chain remove 3; fi
  test "$("$PROGRAM" chain list | xargs)" = "1 0.00 0.00 alive 2 0.00 0.00 alive"
done 2> killed
"$PROGRAM" chain recover
test "$(LC_ALL=C ls -A chain | xargs)" = "register.txt square.txt"
