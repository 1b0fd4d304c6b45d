# grove

grove keeps the register of a tree planting project. It records where each seedling stands and what
each survey found, and tells you how many have survived in any rectangle of the land.

It's a Linux command, made for a laptop whose power may fail at any moment. A register is a folder
with one small text file for each map square. A crowded square splits into four, sparse neighbors
rejoin, and a power cut loses no seedling. That needs a file system with a journal, such as ext4. On
FAT or exFAT, a power cut can lose a file that's being replaced.

Build it with `stet release -o out/grove`, and put out/ on your PATH.

## A season's work

Start a register in a new folder, which is called `hill` here. Give it two opposite corners of the
land, each as meters east and then meters north.

    $ grove hill init 0 0 100 100

Import the planting. Each line has the whole number on a seedling's tag, its position and its status.
Real lines would come from a file, as in `grove hill import < planting.txt`.

    $ printf '1 10 10 alive\n2 81.92 20.5 alive\n3 40 45 alive\n4 90 95 alive\n' | grove hill import

When a crew has been out, enter a survey with the date of the visit. Each line is a *finding*, which
says whether one seedling was alive or dead.

    $ printf '1 alive\n2 dead\n3 alive\n' | grove hill survey 2026-06-10

Ask for survival between two dates, both of which are included. `unchecked` then lists the seedlings
that the crew has yet to see.

    $ grove hill survival 2026-06-01 2026-06-30
    4 planted, 2 alive, 1 dead, 0 dead earlier, 1 unchecked, 66.6% survival
    $ grove hill unchecked 2026-06-01 2026-06-30
    4 90.00 95.00 alive

To ask about part of the land, add `--within` and two opposite corners of a rectangle. A rectangle
includes its edges, so two that share an edge both count a seedling that's on it.

    $ grove hill survival 2026-06-01 2026-06-30 --within 0 0 50 50
    2 planted, 2 alive, 0 dead, 0 dead earlier, 0 unchecked, 100.0% survival

Each seedling is judged by its latest finding up to the second date. If that finding is before the
first date, the seedling is dead earlier if it was dead, and otherwise unchecked, as it is with no
finding. Survival is alive ÷ (alive + dead + dead earlier).

The percentage reads low while a visit is unfinished, because all the earlier dead count already, and
the living only count once they're seen. So quote it for a rectangle that the crew has finished.

## The other commands

Each of these follows `grove FOLDER`, and `grove --help` lists them all.

| Command | What it does |
|-|-|
| `plant TAG X Y` | It records one new seedling. |
| `move TAG X Y` | It corrects a seedling's position. |
| `mark TAG STATUS` | It records that a seedling is `alive` or `dead`, with no date. |
| `remove TAG` | It takes out a seedling that was entered by mistake, and frees its tag. |
| `show TAG` | It prints a seedling's position and status. |
| `history TAG` | It prints a seedling's findings, oldest first. |
| `list` | It prints every seedling, or those `--within` a rectangle. |
| `totals` | It counts those same seedlings by their status. |
| `squares` | It prints each square's file, west edge, south edge, side and number of seedlings. |
| `recover` | It tidies the folder after a crash, as the next change would. |

A square is crowded if it has more than 200 seedlings, unless you give `init` another `--capacity`.

## Correcting mistakes

A seedling's status is that of its latest finding. If it has none, it's what `plant`, `mark` or
`import` last recorded. `mark` and `import` can't contradict the latest finding. An import's line that
agrees with it changes nothing, so it's harmless to import what `list` just printed.

A seedling has at most one finding for each date. To correct it, enter a survey of that date again,
and to withdraw it, write `none` as the status. `remove` refuses a seedling until all of its findings
are withdrawn.

grove doesn't compare a survey's date with today's. So a survey with a mistyped future year gives the
status until it's withdrawn, whatever the real surveys find. `history` shows such a date.

    $ echo '2 alive' | grove hill survey 2062-06-10
    $ grove hill show 2
    2 81.92 20.50 alive
    $ grove hill history 2
    2026-06-10 dead
    2062-06-10 alive
    $ echo '2 none' | grove hill survey 2062-06-10
    $ grove hill show 2
    2 81.92 20.50 dead

## Working at the same time

Several people can work at once. Reads run side by side, and changes take turns in the order that they
came. A change waits for the reads that are already running, and later reads wait for the change.
A command that has waited 10 s says so once, on standard error, and goes on waiting. One that's killed
keeps nobody waiting.

With a million seedlings, a change took 0.6 s and 250 MB, since it reads every square. Totals for
one hectare took 0.02 s, since they read only the squares that it touches. After five surveys of them
all, a change took 1.3 s and 520 MB, `survival` 0.9 s, and a sixth survey 7 s and 1.1 GB.

## After a failure or a crash

A change that exits with 0 is on the disk. The exit code is 1 if a request is refused, 2 for a wrong
command line, 3 if the folder or the input can't be read or written, and 4 if a file is damaged or
missing. It's 101 if the output can't be written, or 141 if that's a closed pipe.

If you aren't sure that a command finished, you can repeat it, but that's safe only if nothing has
changed since. A repeated `remove 4` takes out a 4 that was planted in between. Otherwise, if the
removal was recorded the first time, the repeat exits with 1 and says that there's no such seedling.

**Leave pending.txt alone after a crash.** It holds the change that was interrupted, and deleting it
can lose a seedling with no warning. Every command takes it into account, and the next change or
`recover` finishes the work and removes it.

## Backing up

This is safe while others work. Run it in the folder that holds `hill`.

    grove hill totals    # lets any change that's waiting go first
    backup=hill-$(date +%F-%H%M%S)
    mkdir "$backup.part" &&
      flock --shared hill/ cp -a hill/. "$backup.part" &&
      sync -f "$backup.part" && mv -T "$backup.part" "$backup" && sync .

It makes a folder such as hill-2027-01-07-153000, which holds each change completely or not at all,
and which `grove` can open. `flock` takes the same lock as a read, so reads carry on, and changes wait
until the copy is made. A folder whose name ends in .part is an unfinished backup, so delete it.

A plain copy, by `cp`, `tar`, `rsync` or a file manager, is unsafe if any command may change the
register while it runs. It can take some squares from before a change and others from after it, and
then lack a seedling, though it opens with no warning. So can a copy that leaves out pending.txt.

To restore a backup, replace the whole folder while nobody is using it. An older square or pending.txt
that's put back, even beside the newer files, can undo later changes or bring back a removed seedling,
with no warning.

## The files, and repairing them

register.txt has the land and the capacity. A square's file is named for the quarters that lead to
it, as in square-nw-se.txt. It has a line for each seedling, with its tag, its position, the status
that `plant`, `mark` or `import` last recorded, and then any findings, as in
`1 10.00 10.00 alive 2025-06-12 alive 2026-06-10 dead`. A file is *complete* if it ends with the right
checksum and one newline.

A change saves its seedlings in pending.txt, where a removal is a line such as `41 removed`. It
writes the new squares, removes the old ones, and then removes pending.txt. So a crash may leave a
parent beside its children. The children count if all four are complete, or have split into complete
children of their own, and otherwise the parent does. The squares that count are called *active*, and
pending.txt overrides them all.

If a file is reported as damaged, correct its lines in an editor, and make `end 0` the last one. The
next command's message then gives the right last line. The file must end with exactly one newline
after it, and the message says so if it doesn't. Save it with Linux line endings, not CR LF, which is
refused with a message that doesn't name the cause.

If a parent and its children disagree, as they may after part of a backup is restored, move the older
files out of the folder. The file that's named may be the newer one.

## What's proved

`stet prove` proves these things for every input, and `stet prove --list-claims` gives their exact
words. They're about the seedlings and findings that each file holds. They don't cover the text of the
files, what the disk does with it, or whether the files are the latest ones.

- **Each seedling is in exactly one active square,** even on a boundary. Splitting and rejoining leave
  no gap and change no total. Splitting always ends, and a square whose seedlings all share one
  position isn't split. Children take over only when all four are complete, as described above.
- **Recovery loses no seedling and makes none up.** If it succeeds, the register has just the
  seedlings that the complete files give, of those that were read, with pending.txt overriding them.
- **An interrupted change loses nothing.** If a change stops between any of its steps after saving
  pending.txt, recovery returns exactly the changed register, however many changes in a row are
  interrupted. A change takes the lock before it reads the squares, does its steps in the order given
  above, and doesn't succeed until they're done. What a crash leaves on the disk is only tested.
- **Changes in memory keep these rules.** Planting, moving, marking or removing a seedling changes no
  other. Only `remove` takes one out, and never one that has findings. A survey sets or withdraws only
  its own date's findings, and two dates give a seedling the same history in either order. A mark or
  an import can't contradict the latest finding, and importing a listing changes no seedling.
- **The reports count each seedling that they're given once.** `survival` counts one as alive only if
  it was found alive between the dates, and ignores any finding after them. `unchecked` picks just
  those that it counts as unchecked.
- **A search of a rectangle misses nothing** by skipping the squares outside it. It finds the same
  seedlings there as reading every square would, as long as neither way reports damage.

## What's only tested

`stet test --scripts` runs the tests. Those of the whole program are in src/tests/, with a file for
each subject, and the scripts in test/ run the built program.

- Kills, power cuts and failing disks are simulated at the file operations of splits, rejoins, moves,
  removals, surveys and recoveries. The built program is also killed as it runs.
- Commands are run at the same time, to see that they take turns and that none is shut out.
- Files are read back after they're written, and damaged ones are reported and repaired as their
  messages say.
- The commands are compared with a plain model, on small lands of many shapes. That tests that each one
  saves the change that was asked for, prints the right seedlings and percentages, and splits and
  rejoins squares when it should. They're also run on a million seedlings.
- Other tests cover the command line, the input, the messages, and which folders `init` takes for
  unused.
- The examples and the backup on this page are run from their very lines.

## What's checked as it runs

Whenever files are read, grove checks that they're complete, that each seedling is in its square and
on the land, and that no tag is used twice. It also checks that pending.txt doesn't both list a
seedling and remove it, and that a complete file that isn't active has no seedling that the active ones
lack or record differently. The proof about recovery relies on these checks.

A search checks only the squares that it reads, so it can miss a tag that's also in another square.
`list` or `totals` without `--within` checks them all.
