# Notes

## Open questions about the spec
None.

## Rules that must always hold
1. A power cut never loses a seedling or counts one twice. A change that was reported as done
   stays done, and one that was interrupted happened completely or not at all.
2. Every seedling belongs to exactly one active square, even if it stands on a boundary.
3. Child squares take over only when all four are complete.
4. Many seedlings at one position never cause endless splitting.
5. Splitting and rejoining never change a total.
6. Moving, marking or removing a seedling changes nothing else, even if another seedling has the same
   position or two people work at once.
7. A damaged or missing file is reported. It's never taken for empty land or written over.
8. Only a survey of the same date ever changes or removes a finding. No other command, split, rejoin
   or power cut does.
9. The order in which surveys of different dates are entered never changes an answer, and a survey
   dated after TO never changes `survival FROM TO`.
10. `survival` counts each seedling in the rectangle exactly once, and as alive only if it was found
    alive between those dates.
11. Importing what `list` just printed changes no answer, now or after any later survey.
12. Reads that keep arriving can't shut a change out.
13. A backup that's made as README.md says holds each change completely or not at all.

## Other rules

### Land and squares
- A position is on a flat grid, such as UTM. It has at most two decimal places, and is within a
  billion meters of 0. It's never rounded.
- The land includes its edges, and a seedling can't be planted or moved outside it. No command changes
  the land or the capacity.
- The first square starts at the land's southwest corner, and its side is the smallest power of two
  in centimeters that exceeds the land's. No square is smaller than a centimeter.
- A square includes its west and south edges, so a seedling on a boundary belongs to the square
  that's east or north of it.
- Four neighbors are sparse if their seedlings number at most half the capacity. Seedlings that all
  share one position stay in one file, however many they are, and squares rejoin if that's all that
  they hold.

### Commands
- An option that's given twice makes the command line wrong, even if its values are equal, unless a
  `--help` is read first.
- Planting a tag again at the same position changes nothing. At another position, it's refused, and
  that goes for an import too.
- In an import or a survey, blank lines are skipped, the last line for a tag wins, and one bad line
  refuses all of it.
- An import records each line's status, even for a known seedling, unless that one has findings. Then
  a line that contradicts the latest is bad, even if a later line agrees. A `mark` that agrees with the
  latest is recorded, and counts if the findings are withdrawn.
- In a survey, an unknown tag is bad, even with `none`. The message gives the number of the first
  malformed line, or else of the first unknown tag.
- A date is a real day from 1900 to 2099, written YYYY-MM-DD. A dead seedling may later be found alive.
- Planting has no date, so a seedling that was planted after TO counts as planted and unchecked.
- Survival is rounded down to a tenth of a percent. It isn't shown if alive and dead are both 0, even
  if some were dead earlier.
- A seedling can be removed whether it's marked alive or dead. If an interrupted removal was recorded,
  repeating it changes no file, so the seedling's line may stay in its square's file until the next
  change or `recover`.
- A change that's suspended, as by Ctrl-Z, keeps later commands waiting, even if it was still waiting
  for its own turn. Turns are only kept among commands on one machine.

### Damage
- A damaged square stops every change. A search of a rectangle that doesn't touch it still works,
  unless a square is missing too, or parent and child files lie side by side.
- A square is only reported as missing if no file above it or inside it could have its seedlings.
- An incomplete file whose land is covered by its parent or its children gets a warning, and the next
  change renames it to NAME.damaged. If that's taken, it uses NAME.damaged-2, and so on.
- If an incomplete file's last line that isn't blank begins with `end `, the message about it gives the
  right last line, even if it's only that warning. A line of nothing but white space is blank.
- In a file that's repaired by hand, a seedling's findings may be in any order. Two for one date are
  damage.
- `init` can be repeated with the same settings. It doesn't start afresh in a folder that has
  pending.txt, or any square but an empty first one. If such a folder has no register.txt, the other
  commands report that as missing, and `init` restores it. It takes the land and the capacity on
  trust, as long as the squares and their seedlings fit.
- Other files in the folder are ignored.
