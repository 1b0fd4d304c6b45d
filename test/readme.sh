#!/bin/sh
# Runs the examples that README.md shows before its backup, and compares what they print.
set -eu

sed -n '1,/^## Backing up/s/^    //p' "$(dirname "$0")/../README.md" > shown
sed -n 's/^\$ //p' shown > examples
test -s examples

mkdir commands
ln -s "$PROGRAM" commands/grove
PATH="$PWD/commands:$PATH"

while IFS= read -r example; do
  printf '$ %s\n' "$example"
  sh -c "$example" < /dev/null 2>&1
done < examples > printed
diff shown printed
