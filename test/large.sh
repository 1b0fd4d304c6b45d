#!/bin/sh
# Runs each command on a million seedlings, a tenth of which stand at one position.
set -eu

awk 'BEGIN {
  srand(1)
  for (tag = 0; tag < 1000000; tag++) {
    x = tag % 10 ? rand() * 5000 : 2500
    y = tag % 10 ? rand() * 5000 : 2500
    printf "%d %.2f %.2f %s\n", tag, x, y, rand() < 0.8 ? "alive" : "dead"
  }
}' > seedlings

"$PROGRAM" plot init 0 0 5000 5000
"$PROGRAM" plot import < seedlings
"$PROGRAM" plot list | cmp - seedlings

# The rectangle's west and south edges are boundaries between squares.
expected=$(awk '$2 >= 1310.72 && $2 <= 2500 && $3 >= 655.36 && $3 <= 2500 { n[$4]++ }
  END { printf "%d planted, %d alive, %d dead", n["alive"] + n["dead"], n["alive"], n["dead"] }' seedlings)
test "$("$PROGRAM" plot totals --within 1310.72 655.36 2500 2500 | cut -d, -f1-3)" = "$expected"

"$PROGRAM" plot plant 1000000 0 0
"$PROGRAM" plot mark 1000000 dead
"$PROGRAM" plot move 1000000 5000 5000
"$PROGRAM" plot recover
test "$("$PROGRAM" plot show 1000000)" = "1000000 5000.00 5000.00 dead"

# Only the square with the pile is over its capacity.
test "$("$PROGRAM" plot squares | awk '{ all += $5; crowded += $5 > 200 } END { print all, crowded }')" \
  = "1000001 1"

# Every seedling is surveyed five times, out of order. Tag n is dead in the year 2020 + n % 7.
for year in 2023 2021 2025 2022 2024; do
  awk -v year="$year" '{ print $1, 2020 + $1 % 7 == year ? "dead" : "alive" }' seedlings |
    "$PROGRAM" plot survey "$year-06-10"
done

"$PROGRAM" plot move 2 0 0
test "$("$PROGRAM" plot history 2 | xargs)" = \
  "2021-06-10 alive 2022-06-10 dead 2023-06-10 alive 2024-06-10 alive 2025-06-10 alive"
test "$("$PROGRAM" plot survival 2022-01-01 2022-12-31)" = \
  "1000001 planted, 857143 alive, 142857 dead, 0 dead earlier, 1 unchecked, 85.7% survival"
test "$("$PROGRAM" plot survival 2026-01-01 2026-12-31)" = \
  "1000001 planted, 0 alive, 0 dead, 142857 dead earlier, 857144 unchecked"
test "$("$PROGRAM" plot unchecked 2026-01-01 2026-12-31 | wc -l)" = 857144
test "$("$PROGRAM" plot totals)" = "1000001 planted, 857143 alive, 142858 dead, 85.7% survival"

# Only the seedling that was never surveyed can be removed.
refusal=$("$PROGRAM" plot remove 2 2>&1) || test $? = 1
test "${refusal%%;*}" = "grove: seedling 2 was found alive on 2025-06-10"
"$PROGRAM" plot remove 1000000
test "$("$PROGRAM" plot totals)" = "1000000 planted, 857143 alive, 142857 dead, 85.7% survival"
