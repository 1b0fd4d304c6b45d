#!/bin/sh
# Runs the backup that README.md shows, while others change the register.
set -eu

sed -n '/^## Backing up/,/^## The files/s/^    //p' "$(dirname "$0")/../README.md" > recipe
test -s recipe

mkdir commands slow
ln -s "$PROGRAM" commands/grove
PATH="$PWD/commands:$PATH"

# Prints the seedlings in the one backup that there is, and deletes it.
list_backup() {
  grove hill-*[0-9] list
  rm -r hill-*[0-9]
}

grove hill init 0 0 100 100 --capacity 4
printf '%s alive\n' '1 10 10' '2 90 10' '3 10 90' '4 90 90' '5 20 20' | grove hill import
before=$(grove hill list)

# With this cp, a read and then a move come between the north squares and the south ones.
cat > slow/cp <<'END'
#!/bin/sh
set -eu
for target; do :; done
command -p cp hill/register.txt hill/square-n*.txt "$target"
timeout 30 grove hill show 1
(grove hill move 1 95 95; echo $? > moved) 3<&- &
sleep 1
command -p cp hill/square-s*.txt "$target"
END
chmod +x slow/cp
mkfifo moved
PATH="$PWD/slow:$PATH" sh recipe > printed
test "$(timeout 30 cat moved)" = 0
test "$(list_backup)" = "$before"
test "$(grove hill show 1)" = "1 95.00 95.00 alive"

# A copy that fails or is killed partway isn't named as a backup.
for ending in 'exit 1' 'kill -KILL $$'; do
  printf '#!/bin/sh\ncommand -p cp hill/register.txt "$3"\n%s\n' "$ending" > slow/cp
  if PATH="$PWD/slow:$PATH" sh recipe > printed; then exit 1; fi
  rm -r hill-*.part
  test ! -e hill-*
done

# A backup lets a waiting change go first, as a read does.
exec 9< hill
flock --shared 9
grove hill mark 2 dead &
sleep 1
sh recipe > printed &
sleep 1
flock --unlock 9
wait
list_backup | grep -x '2 90.00 10.00 dead' > printed

# Whenever it's made, a backup has all or none of each change. These ones split and rejoin a chain of
# squares, or mark seedlings in two, and some are killed partway.
touch working
trap 'rm -f working; wait' EXIT
grove hill mark 2 alive
while [ -e working ]; do
  for limit in 0.002 0.003 0.005 0.020 10; do
    for place in '20.01 20' '95 95'; do timeout -s KILL $limit grove hill move 1 $place || true; done
    for status in dead alive; do
      printf "%s $status\n" '2 90 10' '3 10 90' | timeout -s KILL $limit grove hill import || true
    done
  done
done 2> killed &
printf '%s 20 20 alive\n' 6 7 8 | grove hill import
unchanged=$(grove hill list | tail -n +4)

for round in $(seq 1 100); do
  sh recipe > printed
  list_backup > listing
  head -n 3 listing | xargs |
    grep -Eqx '1 (20.01 20.00|95.00 95.00) alive 2 90.00 10.00 (alive|dead) 3 10.00 90.00 \2'
  test "$(tail -n +4 listing)" = "$unchanged"
done
