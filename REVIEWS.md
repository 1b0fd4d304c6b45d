# Reviews

## 2027-01-07, at 8eeeee2

**No bug was found in the program.** One example in README.md was wrong, and there are some gaps for
the owner to decide on.

### What was tried, with the built program
- 57,000 random changes on 1,100 small registers, compared with a separate model after each. The
  lands ranged from one point to the largest, with seedlings on edges, on boundaries and in piles.
  Real kills interrupted 2,600 of the changes, and disk errors 2,400, often several in a row.
- Odd numbers, tags and dates, tabs, CR LF, a byte-order mark, closed streams, a full output, and the
  program piped into itself. Sixty people planting, moving and removing at once.
- A square cut short at each byte and repaired by hand, links, pipes, lookalike and non-UTF-8 names,
  a register inside another, old files put back, and a folder replaced while a command waited.
- A million seedlings on a grid of boundaries, in one pile on the largest land, and in an import that
  was killed partway, and a register of 65,000 squares. No command took more than 6 s.

### A mistake in README.md, since corrected
Run its first example as written. It shows `square-sw.txt 0.00 0.00 81.92 2`, but `squares` prints
that square's four children. The program is right by NOTES.md: planting 41 splits the square, and the
two seedlings that are left are more than half of the capacity of 2.

### For the owner to decide
Each case starts from `init 0 0 100 100 --capacity 4`, with seedlings 1 to 4 at (10, 10), (90, 10),
(10, 90) and (90, 90). The first two follow from the decision that an older file needn't be noticed,
but here no file is overwritten, so a user may think that the copy is harmless.

1. **Older children bring removed seedlings back.** Plant 41 at (20, 20), which splits the square, and
   back up the folder. Remove 41, 4 and 3, which rejoins it. Copy the backup in with `cp -n`. `list`
   has all five again, with no warning, and the next change deletes the newer square.txt. An older
   *parent* that has a removed seedling is reported.
2. **An older parent hides a missing square.** Keep a copy of square.txt, plant 5 at (20, 20), and
   survey 1 as dead. Delete square-sw.txt, which is reported as missing. Put the copy back. Every
   command now succeeds with no warning, but 5 and the finding are gone.
3. **A backup that's made during a change can lack a seedling.** Plant 5 at (20, 20). Copy register.txt
   and the north squares, run `move 1 95 95`, and copy the south ones. The copy opens with no warning,
   and has four seedlings. README.md says how to restore a backup, but not how to make one safely.
4. **Deleting pending.txt after a crash can lose a seedling,** as NOTES.md allows. Plant 5 at (20, 20),
   kill `move 1 95 95` between its two squares, and delete pending.txt. Seedling 1 is gone, with no
   warning. README.md doesn't tell the user to leave that file alone.
5. **A search can answer from a register that `list` calls damaged.** Plant 5 at (20, 20), run
   `move 1 95 95`, and put the earlier square-sw.txt back. `list` exits with 4, but `--within 0 0 50 50`
   and `--within 85 85 100 100` both succeed, and both count seedling 1.
6. **The land can't grow, and the obvious way around that drops the findings.** After
   `grove old list | grove new import`, `survival` calls every seedling in the new register unchecked.
7. **A mistaken seedling that was also surveyed can't be removed in one step.** That's the open
   question in NOTES.md. The refusal says what to do.
8. **A repair needs exactly one newline after `end 0`.** With none, or with a blank line after it, the
   message stays "it's cut short", and doesn't give the last line as README.md says it will.
9. **A split forgets a file's permissions.** After `chmod 600` on square.txt, its children are 644.

## 2027-01-07, a second review, at d37f689

**No bug was found.** This one looked where the first didn't, and adds seven gaps for the owner.

### What was tried, with the built program
- Damage on top of a crash. After each of 6,500 real kills, every square's file in turn, and then up
  to four at once, was deleted, cut short, zeroed or had a bit flipped: 66,000 cases. Each time the
  program gave the right seedlings, or reported damage and changed no file.
- The order of the writes, syncs, renames and removals in a split, read from its system calls. Real
  power cuts still weren't tried.
- Signals and a terminal that hangs up during an import, streams that don't block, a stalled reader,
  UTF-16 and CR-only input, a limit on file size, and limits on open files. At 256 open files all is
  well. At 128, a large change exits with 3, and so does `recover`, but nothing is lost.
- Folders with odd names, or reached through `..`, `/./` and links, and options in odd places.
- A million seedlings with huge or patterned tags, and in piles a centimeter apart. The slowest
  command was an import that wrote 325,000 squares, in 34 s.
- The release build against the one from before `remove`, on a million seedlings. They wrote the same
  files and gave the same answers at the same speed.

### For the owner to decide
Each case starts as the first review's do, unless it says otherwise, and the numbers go on from there.

10. **Overlapping reads can keep a change waiting for minutes.** With 100,000 seedlings, start
    `seq 0 19999 | xargs -P 8 -n 1 grove hill history`, and then run `mark 1 dead`. It takes 0.1 s
    alone, but here it took 143 s, and only ended when the report had. With `-P 4` it took 12 s. Nothing
    was lost, and no rule promises a turn. After 10 s, any waiting command also prints advice to "end
    the run that has it", and to remove a file "on WASI", which field staff can't use.
11. **Repeating a command is only safe if nothing has changed since.** README.md says that it's safe,
    without that condition. Run `remove 4`, plant the real 4 at (50, 50), and repeat the removal. It
    takes out the real one, and prints nothing. Likewise, run `remove 4` and `mark 1 dead`, and import
    the first four lines again. Seedling 4 is back, and 1 is alive.
12. **A mistyped year outranks every real survey.** Survey 1 as alive on 2062-06-10, and as dead on
    2027-01-05. `totals` says 100.0% survival, while `survival` for 2027 counts it dead. NOTES.md says
    that the clock plays no part, and no command lists the surveys' dates, so the slip is easy to miss.
13. **Importing a listing makes a mistaken finding stick.** Survey 1 as dead, run
    `grove hill list | grove hill import`, and withdraw the finding with `1 none`. The seedling is
    still dead, with an empty history, since the import marked it so. Without the import it's alive.
14. **A second `--within` silently replaces the first.** `totals --within 0 0 100 50 --within 0 85 20 100`
    says 1 planted. Someone with an L-shaped plot would expect 3, or a refusal.
15. **One lost square, with no backup, stops the whole register.** Plant 5 at (20, 20), and delete the
    file square-ne.txt. `show 1`, `recover` and `list --within 0 0 50 50` all exit with 4. That follows
    the rules, but README.md doesn't say how to give up that square and carry on with the rest.
16. **A repeated `init` doesn't look at the squares.** In that same folder, it exits with 0 and prints
    nothing, which may be taken for a repair. The next command still reports the missing file.
