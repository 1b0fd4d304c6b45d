#!/bin/sh
# Runs the built program, $PROGRAM, on a real disk. It starts in an empty folder.
set -eu

"$PROGRAM" plot init 0 0 10 10 --capacity 2
"$PROGRAM" plot plant 1 1 1
"$PROGRAM" plot plant 2 9 1
"$PROGRAM" plot plant 3 9 9
test "$(LC_ALL=C ls -A plot | xargs)" = \
  "register.txt square-ne.txt square-nw.txt square-se.txt square-sw.txt"
test "$("$PROGRAM" plot list | wc -l)" = 3
