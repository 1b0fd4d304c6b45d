#!/bin/sh
# Runs each command on a million seedlings, a tenth of which stand at one position.
set -eu

awk 'BEGIN {
  srand(1)
  for (tag = 0; tag < 1000000; tag++) {
    x = tag % 10 ? rand() * 5000 : 2500
    y = tag % 10 ? rand() * 5000 : 2500
    printf "%d %.2f %.2f %s\n", tag, x, y, rand() < 0.8 ? "alive" : "dead"
  }
}' > survey

"$PROGRAM" plot init 0 0 5000 5000
"$PROGRAM" plot import < survey
"$PROGRAM" plot list | cmp - survey

# The rectangle's west and south edges are boundaries between squares.
expected=$(awk '$2 >= 1310.72 && $2 <= 2500 && $3 >= 655.36 && $3 <= 2500 { n[$4]++ }
  END { printf "%d planted, %d alive, %d dead", n["alive"] + n["dead"], n["alive"], n["dead"] }' survey)
test "$("$PROGRAM" plot totals --within 1310.72 655.36 2500 2500 | cut -d, -f1-3)" = "$expected"

"$PROGRAM" plot plant 1000000 0 0
"$PROGRAM" plot mark 1000000 dead
"$PROGRAM" plot move 1000000 5000 5000
"$PROGRAM" plot recover
test "$("$PROGRAM" plot show 1000000)" = "1000000 5000.00 5000.00 dead"

# Only the square with the pile is over its capacity.
test "$("$PROGRAM" plot squares | awk '{ all += $5; crowded += $5 > 200 } END { print all, crowded }')" \
  = "1000001 1"
