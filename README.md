# grove

A tree planting register for Linux that keeps one small text file for each map square. A crowded
square splits into four, sparse neighbors rejoin, and a power cut loses no seedling.

Build it with `stet release -o out/grove`, and put out/ on your PATH.

    $ grove hill init 0 0 100 100 --capacity 2    # the land's corners. The usual capacity is 200
    $ grove hill plant 1 10 10                    # a tag number, then meters east and north
    $ grove hill plant 2 81.92 20.5
    $ echo "3 90 95 alive" | grove hill import    # any number of lines, as one change
    $ grove hill mark 2 dead
    $ grove hill move 3 40 45
    $ grove hill plant 41 20 20
    $ grove hill remove 41                        # it was a mistake, and its tag is free again
    $ grove hill show 3
    3 40.00 45.00 alive
    $ grove hill totals --within 20 20 100 100    # two opposite corners. Edges are included
    2 planted, 1 alive, 1 dead, 50.0% survival
    $ grove hill list --within 0 0 50 50
    1 10.00 10.00 alive
    3 40.00 45.00 alive
    $ grove hill squares                          # file, west, south, side, seedlings
    square-sw-sw.txt 0.00 0.00 40.96 1
    square-sw-se.txt 40.96 0.00 40.96 0
    square-sw-nw.txt 0.00 40.96 40.96 1
    square-sw-ne.txt 40.96 40.96 40.96 0
    square-se.txt 81.92 0.00 81.92 1
    square-nw.txt 0.00 81.92 81.92 0
    square-ne.txt 81.92 81.92 81.92 0

A survey records what a crew found on one date, and `survival` counts only what was seen.

    $ printf '1 alive\n2 dead\n' | grove hill survey 2025-06-12
    $ printf '1 alive\n3 none\n' | grove hill survey 2026-06-10   # none withdraws that date's finding
    $ grove hill history 1
    2025-06-12 alive
    2026-06-10 alive
    $ grove hill survival 2026-06-01 2026-06-30   # both dates are included. It takes --within too
    3 planted, 1 alive, 0 dead, 1 dead earlier, 1 unchecked, 50.0% survival
    $ grove hill unchecked 2026-06-01 2026-06-30  # what's left for the crew
    3 40.00 45.00 alive

Each seedling is judged by its latest finding up to the second date. If that's before the first, it's
dead earlier if it was dead, and otherwise unchecked. Survival is alive ÷ (alive + dead + dead
earlier). `show`, `list` and `totals` give a seedling's latest finding, if it has any, and `mark` and
`import` can't contradict that. To correct a finding, enter a survey of its date again. Only a survey
can take a finding away, so `remove` refuses a seedling until its findings are withdrawn with `none`.
An import's line that agrees with the latest finding changes nothing, so it's harmless to import what
`list` just printed.

The percentage from `survival` reads low while a visit is unfinished, because all the earlier dead
count already, and the living only count once they're seen. One visit read 26.6% with a tenth of the
land revisited, and 72.1% at the end. So quote it for a rectangle that the crew has finished.

The exit code is 1 if a request is refused, 2 for a wrong command line, 3 if the folder or the input
can't be read or written, and 4 if a file is damaged or missing. It's 101 if the output can't be
written, or 141 if that's a closed pipe. A change that exits with 0 is on the disk. If you aren't
sure that a command finished, it's safe to repeat it. If a removal was recorded the first time, the
repeat exits with 1 and says that there's no such seedling.

Several people can work at once. Reads run side by side, and changes take turns in the order that they
came. A change waits for the reads that are already running, and later reads wait for the change.
A command that has waited 10 s says so once, on standard error, and goes on waiting. One that's killed
keeps nobody waiting.

With a million seedlings, a change took 0.6 s and 250 MB, since it reads every square. Totals for
one hectare took 0.02 s, since they read only the squares that it touches. After five surveys of them
all, a change took 1.3 s and 520 MB, `survival` 0.9 s, and a sixth survey 7 s and 1.1 GB.

## Backing up

This is safe while others work. Run it in the folder that holds `hill`.

    grove hill totals    # lets any change that's waiting go first
    backup=hill-$(date +%F-%H%M%S)
    mkdir "$backup.part" &&
      flock --shared hill/ cp -a hill/. "$backup.part" &&
      sync -f "$backup.part" && mv -T "$backup.part" "$backup" && sync .

It makes a folder such as hill-2027-01-07-153000, which holds each change completely or not at all,
and which `grove` can open. `flock` takes the same lock as a read, so reads carry on, and changes wait
until the copy is made. A folder whose name ends in .part is an unfinished backup, so delete it.

A plain copy, by `cp`, `tar`, `rsync` or a file manager, is unsafe if any command may change the
register while it runs. It can take some squares from before a change and others from after it, and
then lack a seedling, though it opens with no warning. So can a copy that leaves out pending.txt.

To restore a backup, replace the whole folder while nobody is using it, since an older file that
replaces a newer one isn't noticed.

## The files, and what a crash leaves

register.txt has the land and the capacity. A square's file is named for the quarters that lead to
it, as in square-nw-se.txt, and has a line for each seedling. Every file ends with a checksum.

A seedling's line has its tag, its position, the status that `plant`, `mark` or `import` last
recorded, and then any findings, as in `1 10.00 10.00 alive 2025-06-12 alive 2026-06-10 dead`.

A change saves its seedlings in pending.txt, where a removal is a line such as `41 removed`. It
writes the new squares, removes the old ones, and then removes pending.txt. So a crash may leave
parents beside their children. The children count if all four are complete, and otherwise the parent
does. pending.txt overrides both. Every command reads the folder that way, and the next change
tidies it, as does `grove FOLDER recover`.

If a file is reported as damaged, correct its lines in an editor, and make `end 0` the last one. The
next command's message then gives the right last line. The file must end with exactly one newline
after it, and the message says so if it doesn't.

If a parent and its children disagree, as they may after part of a backup is restored, move the older
files out of the folder. The file that's named may be the newer one.

## What's proved

The proofs are about the seedlings that each file holds. They stop at the text of the files, and at
what the disk does with it. A seedling includes its findings, so whatever keeps it keeps them too.
A file is *complete* if it ends with the right checksum and one newline, and a square is *active* if
its file is the one that counts for its land.

No proof says that the files are the latest ones. If an older file is put back, even beside the newer
ones, it can undo later changes or bring back a removed seedling, with no warning. Deleting
pending.txt after a crash can lose a seedling too.

**Squares** (src/layout.stet, src/takeover.stet)
- The squares that are chosen by splitting and rejoining leave no gap and don't overlap. Each
  seedling is given to just the one that it stands in, even on a boundary, and no total changes in
  any rectangle.
- Splitting always ends, and a square whose seedlings all share one position isn't split.
- Whichever files are complete, each position is in exactly one active square, or else they leave a
  gap and recovery stops. At every depth, a square isn't active if its four children are complete,
  and nothing inside it is active unless they are. A child is also complete if its own four are.

**Recovery** (src/recovery.stet)
- If recovery succeeds, the register has just the seedlings in pending.txt and in the complete files
  that were read. Where pending.txt lists or removes a tag, it overrides the other files.
- Recovery doesn't refuse files that are *consistent*, which means that:
  - they can be parsed, and they cover the land;
  - each tag has one seedling, which is on the land;
  - each seedling is once in pending.txt, or else once in every complete file whose square it
    stands in;
  - pending.txt doesn't both list a seedling and remove it.

**Changes and crashes** (src/main.stet, src/register.stet, src/plan.stet, src/store.stet)
- Planting, moving or marking a seedling in memory changes that one as asked, and no other.
- A removal in memory is refused if the tag is unknown or the seedling has findings, and for no other
  reason. The register that `remove` plans to save lacks that seedling, and has every other as it
  was. No other command's change takes a seedling out.
- A change plans to leave one file for each square that splitting and rejoining chose, and no other
  square's. Those files hold the changed register, with no need for pending.txt.
- If a change stops after saving pending.txt, while it writes the new squares or removes the old ones,
  the files are consistent, and recovery returns exactly the changed register. That holds however many
  changes in a row are interrupted.
- A change takes the lock before it reads the squares. It writes no square until pending.txt has
  been saved, if there's anything to record, and incomplete files have been set aside. It removes no
  square until the step that writes the new ones has succeeded, and then just those that it planned
  to. It removes pending.txt after that, and doesn't succeed until it has.
- No command tries for the lock unless its latest look found no earlier change waiting or running.
  That the look finds them is only tested.
- A command that finds a change in pending.txt asks the disk to keep it before going on. Only the
  asking is proved: on a failing disk, a command that only reads will warn and still answer.
- `init` writes a square only after it has found the folder unused. In any other folder it writes
  just register.txt, and only if recovery accepts the squares with those settings.

**Surveys** (src/history.stet, src/register.stet, src/survival.stet)
- A seedling has at most one finding for each date. Its status is that of the latest, or as it was
  marked if it has none. A mark of a known seedling is refused if it contradicts the latest, and for
  no other reason.
- A survey in memory is refused if it has an unknown tag. Otherwise each tag's last line sets or
  withdraws its finding for that date, and nothing else changes. No other command makes a survey, and
  planting, moving and marking keep a known seedling's findings.
- An import in memory changes nothing about a seedling that has findings, and is refused if a line
  contradicts the latest. If every line gives a seedling's present position and status, as a listing
  does, it's accepted and changes no seedling.
- Recording two different dates for a seedling gives the same history in either order.
- `survival` judges each seedling that it's given by the latest finding on or before TO, so a later
  one changes nothing. It counts each once, and as alive only if it was found alive between the
  dates. `unchecked` picks just those that it counts as unchecked.

**Searches** (src/search.stet, src/seedling.stet)
- A search with `--within` may skip the squares outside its rectangle. It finds the same seedlings
  there as reading every square would, as long as neither way reports damage. Skipping squares never
  makes consistent files look inconsistent.
- The totals of a list of seedlings count each one in the rectangle once.

## What's only tested

- That a kill, a power cut or a failing disk leaves the folder as it was, or in one of the states
  above. That's simulated at the file operations of splits, rejoins, moves, removals and surveys,
  of a `recover` or a change that follows a crash, and of setting a file aside. The built program is
  also killed as it runs.
- That the lock is held to the end, so that simultaneous commands take turns. That a change gets
  its turn while reads keep arriving, as a read does among changes, and what a long wait prints.
- That a backup holds all or none of each change. test/backup.sh runs the lines above, while other
  commands change the register and are killed.
- The names and the text of the files: that what's written reads back, and that a damaged file is
  seen to be incomplete and can be repaired as its message says.
- Which file a report of damage names, and which folders `init` takes for unused.
- That `plant`, `move`, `mark`, `import` and `survey` save just the change in memory that was asked
  for, and what else an import does with new seedlings and those that have no findings.
- That importing the text that `list` printed leaves every square's file as it was.
- That `list`, `totals`, `survival` and `unchecked` are given all of the rectangle's seedlings, and no
  others.
- Reading the command line and the input, what's printed, and the percentages.
- That sparse squares rejoin, and the exact point at which a square splits or rejoins.

Planting, moving, marking, removing, importing, surveying and searching are also compared with a
plain model, on small lands of different shapes, places and capacities. The commands are run on a
million seedlings, which are surveyed five times.

## What's checked as it runs

Whenever files are read, it's checked that they're complete, that each seedling is in its square and
on the land, that no tag is used twice, that pending.txt doesn't both list a seedling and remove it,
and that a complete file that's no longer active has no seedling that the active ones lack or record
differently. The proof about recovery relies on these checks.

A search checks only the squares that it reads, so it can miss a tag that's also in another square.
`list` or `totals` without `--within` checks them all.

All of this needs a file system with a journal, such as ext4. On FAT or exFAT, a power cut can lose
a file that's being replaced.
