#!/bin/sh
# Runs the backup that README.md shows, while others change the register.
set -eu

sed -n '/^## Backing up/,/^## The files/s/^    //p' "$(dirname "$0")/../README.md" > recipe
test -s recipe

mkdir commands slow
ln -s "$PROGRAM" commands/grove
PATH="$PWD/commands:$PATH"

# Prints the seedlings in the one backup that there is, and deletes it.
list_backup() {
  grove hill-*[0-9] list
  rm -r hill-*[0-9]
}

grove hill init 0 0 100 100 --capacity 4
printf '%s alive\n' '1 10 10' '2 90 10' '3 10 90' '4 90 90' '5 20 20' | grove hill import
before=$(grove hill list)

# With this cp, a read and then a move come between the north squares and the south ones.
cat > slow/cp <<'END'
#!/bin/sh
set -eu
for target; do :; done
command -p cp hill/register.txt hill/square-n*.txt "$target"
timeout 30 grove hill show 1
(grove hill move 1 95 95; echo $? > moved) 3<&- &
sleep 1
command -p cp hill/square-s*.txt "$target"
END
chmod +x slow/cp
mkfifo moved
PATH="$PWD/slow:$PATH" sh recipe > printed
test "$(timeout 30 cat moved)" = 0
test "$(list_backup)" = "$before"
test "$(grove hill show 1)" = "1 95.00 95.00 alive"
