# Reviews

## 2027-01-07, at 8eeeee2

**No bug was found in the program.** One example in README.md was wrong, and there are some gaps for
the owner to decide on.

### What was tried, with the built program
- 57,000 random changes on 1,100 small registers, compared with a separate model after each. The
  lands ranged from one point to the largest, with seedlings on edges, on boundaries and in piles.
  Real kills interrupted 2,600 of the changes, and disk errors 2,400, often several in a row.
- Odd numbers, tags and dates, tabs, CR LF, a byte-order mark, closed streams, a full output, and the
  program piped into itself. Sixty people planting, moving and removing at once.
- A square cut short at each byte and repaired by hand, links, pipes, lookalike and non-UTF-8 names,
  a register inside another, old files put back, and a folder replaced while a command waited.
- A million seedlings on a grid of boundaries, in one pile on the largest land, and in an import that
  was killed partway, and a register of 65,000 squares. No command took more than 6 s.

### A mistake in README.md, since corrected
Run its first example as written. It shows `square-sw.txt 0.00 0.00 81.92 2`, but `squares` prints
that square's four children. The program is right by NOTES.md: planting 41 splits the square, and the
two seedlings that are left are more than half of the capacity of 2.

### For the owner to decide
Each case starts from `init 0 0 100 100 --capacity 4`, with seedlings 1 to 4 at (10, 10), (90, 10),
(10, 90) and (90, 90). The first two follow from the decision that an older file needn't be noticed,
but here no file is overwritten, so a user may think that the copy is harmless.

1. **Older children bring removed seedlings back.** Plant 41 at (20, 20), which splits the square, and
   back up the folder. Remove 41, 4 and 3, which rejoins it. Copy the backup in with `cp -n`. `list`
   has all five again, with no warning, and the next change deletes the newer square.txt. An older
   *parent* that has a removed seedling is reported.
2. **An older parent hides a missing square.** Keep a copy of square.txt, plant 5 at (20, 20), and
   survey 1 as dead. Delete square-sw.txt, which is reported as missing. Put the copy back. Every
   command now succeeds with no warning, but 5 and the finding are gone.
3. **A backup that's made during a change can lack a seedling.** Plant 5 at (20, 20). Copy register.txt
   and the north squares, run `move 1 95 95`, and copy the south ones. The copy opens with no warning,
   and has four seedlings. README.md says how to restore a backup, but not how to make one safely.
4. **Deleting pending.txt after a crash can lose a seedling,** as NOTES.md allows. Plant 5 at (20, 20),
   kill `move 1 95 95` between its two squares, and delete pending.txt. Seedling 1 is gone, with no
   warning. README.md doesn't tell the user to leave that file alone.
5. **A search can answer from a register that `list` calls damaged.** Plant 5 at (20, 20), run
   `move 1 95 95`, and put the earlier square-sw.txt back. `list` exits with 4, but `--within 0 0 50 50`
   and `--within 85 85 100 100` both succeed, and both count seedling 1.
6. **The land can't grow, and the obvious way around that drops the findings.** After
   `grove old list | grove new import`, `survival` calls every seedling in the new register unchecked.
7. **A mistaken seedling that was also surveyed can't be removed in one step.** That's the open
   question in NOTES.md. The refusal says what to do.
8. **A repair needs exactly one newline after `end 0`.** With none, or with a blank line after it, the
   message stays "it's cut short", and doesn't give the last line as README.md says it will.
9. **A split forgets a file's permissions.** After `chmod 600` on square.txt, its children are 644.
