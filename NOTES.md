# Notes

## Open questions about the spec
None.

## Rules that must always hold
1. A power cut never loses a seedling or counts one twice. A change that was reported as done
   stays done, and one that was interrupted happened completely or not at all.
2. Every seedling belongs to exactly one active square, even if it stands on a boundary.
3. Child squares take over only when all four are complete.
4. Many seedlings at one position never cause endless splitting.
5. Splitting and rejoining never change a total.
6. Moving or marking a seedling changes nothing else, even if two people work at once.
7. A damaged or missing file is reported. It's never taken for empty land or written over.
8. Only a survey of the same date ever changes or removes a finding. No other command, split, rejoin
   or power cut does.
9. The order in which surveys of different dates are entered never changes an answer, and a survey
   dated after TO never changes `survival FROM TO`.
10. `survival` counts each seedling in the rectangle exactly once, and as alive only if it was found
    alive between those dates.
11. A removal takes out just the seedling that's named. Every other one stays as it was, even at the
    same position.
12. Importing what `list` just printed changes no answer, now or after any later survey.
13. Reads that keep arriving can't shut a change out.
14. A backup that's made as README.md says holds each change completely or not at all.

## Other rules
- A position is meters east and north on a flat grid, such as UTM. It has at most two decimal places,
  and is within a billion meters of 0. It's never rounded.
- A seedling is identified by the whole number on its tag, which field staff supply.
- A rectangle includes all four edges, so two that share an edge both count a seedling that's on it.
- An option that's given twice makes the command line wrong, even if its values are equal. `--help`
  prints the help as soon as it's read, whatever follows it.
- A square is crowded if it has more seedlings than the capacity. Four neighbors are sparse if they
  have at most half the capacity together. Findings don't count toward either.
- The land includes its edges. A seedling can't be planted or moved outside it.
- No command changes the land or the capacity, and only `remove` takes a seedling out.
- A seedling can be removed whether it's marked alive or dead, but not while it has a finding. Its tag
  is then unknown, so removing it again is refused, and it can be planted anywhere on the land.
- A square includes its west and south edges, so a seedling on a boundary belongs to the square
  that's east or north of it.
- The first square starts at the land's southwest corner, and its side is the smallest power of two
  in centimeters that exceeds the land's. No square is smaller than a centimeter.
- Seedlings that all share one position stay in one file, however many they are, and squares rejoin
  if that's all that they hold.
- Planting a tag again at the same position changes nothing. At another position, it's refused.
- An import records each line's status, even for a known seedling, and the last line for a tag wins.
  But a line that agrees with a seedling's latest finding changes nothing about it, unlike a `mark`.
  An import never moves a seedling. One bad line refuses all of it, and blank lines are skipped.
- A seedling has at most one finding for each date, which is a real day from 1900 to 2099, written
  YYYY-MM-DD. The clock plays no part, and a dead seedling may later be found alive.
- In a survey, blank lines are skipped, and the last line for a tag wins. A malformed line or an
  unknown tag, even with `none`, refuses all of it. The message gives the number of the first
  malformed line, or else of the first unknown tag.
- The status in `show`, `list`, `totals` and `unchecked` is that of the latest-dated finding. With no
  findings, it's what `plant`, `mark` or `import` last recorded.
- A `mark` that contradicts the latest finding is refused. So is an import with any line that does,
  even if a later line agrees.
- `survival` judges a seedling by its latest finding on or before TO. If that's before FROM, the
  seedling is dead earlier if it says dead, and otherwise unchecked, as it is with no such finding.
- Planting has no date, so a seedling that was planted after TO counts as planted and unchecked.
- Survival is rounded down to a tenth of a percent. It isn't shown if alive and dead are both 0, even
  if some were dead earlier.
- In a file that's repaired by hand, a seedling's findings may be in any order. Two for one date are
  damage. So is a pending.txt that both lists a seedling and removes it.
- If an interrupted removal was recorded, repeating it is refused as for an unknown tag, and changes
  no file. The seedling's line may then stay in its square's file until the next change or `recover`.
- A change that's suspended, as by Ctrl-Z, keeps later commands waiting, even if it was still waiting
  for its own turn. Turns are only kept among commands on one machine.
- A damaged square stops every change. A search of a rectangle that doesn't touch it still works,
  unless a square is missing too, or parent and child files lie side by side.
- A square is only reported as missing if no file above it or inside it could have its seedlings.
- An incomplete file whose land is covered by its parent or its children gets a warning, and the next
  change renames it to NAME.damaged. If that's taken, it uses NAME.damaged-2, and so on.
- If an incomplete file's last line that isn't blank begins with `end `, the message about it gives the
  right last line, even if it's only that warning. A line of nothing but white space is blank.
- `init` can be repeated with the same settings. It doesn't start afresh in a folder that has
  pending.txt, or any square but an empty first one. If such a folder has no register.txt, the other
  commands report that as missing, and `init` restores it. It takes the land and the capacity on
  trust, as long as the squares and their seedlings fit.
- An older copy of a file isn't noticed if it replaces an active square or is a pending.txt, so later
  changes to its seedlings are lost. Nor is a pending.txt that's deleted after a crash, unless the
  squares then disagree.
- Other files in the folder are ignored.
