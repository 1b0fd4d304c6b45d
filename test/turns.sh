#!/bin/sh
# A change gets its turn during a report whose reads never stop overlapping.
set -eu

"$PROGRAM" hill init 0 0 1000 1000
awk 'BEGIN { for (tag = 0; tag < 100000; tag++) print tag, tag % 1000, int(tag / 100), "alive" }' |
  "$PROGRAM" hill import

touch reporting
trap 'rm -f reporting; wait' EXIT
for tag in $(seq 1 8); do
  while [ -e reporting ]; do "$PROGRAM" hill history "$tag" || touch failed; done &
done
sleep 1

# The report only ends after the mark does, so this limit can leave room for a busy machine.
timeout 30 "$PROGRAM" hill mark 1 dead
test "$("$PROGRAM" hill show 1)" = "1 1.00 0.00 dead"
rm reporting
wait
test ! -e failed

# During a slow read, a change is killed as it waits. The read behind it then goes ahead.
exec 9< hill
flock --shared 9
timeout -s KILL 2 "$PROGRAM" hill mark 2 dead 9<&- &
sleep 1
test "$(timeout 30 "$PROGRAM" hill show 2)" = "2 2.00 0.00 alive"
