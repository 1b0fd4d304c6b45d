# Notes

## Open questions about the spec
- **Must an older copy of a file be noticed?** It isn't, if it replaces an active square or is a
  pending.txt. It's complete, so it counts, and later changes to its seedlings are lost without a
  warning. Nor is a pending.txt that's deleted after a crash, unless the squares then disagree. No
  power cut causes either. Noticing would take a list of checksums that every change rewrites, and
  that a repair by hand would have to match.
- **How are positions given?** The spec doesn't say. They're meters east and north on a flat grid,
  such as UTM, to the centimeter. Latitude and longitude would have to be converted first.
- **How is a seedling identified?** By the whole number on its tag, which field staff supply. So a
  command can be repeated after a power cut without planting anything twice.
- **Does a rectangle include its edges?** Yes, all four. So the totals of two rectangles that share
  an edge both count a seedling that stands on it.
- **What are crowded and sparse?** Crowded is more seedlings than the register's capacity. Sparse is
  at most half the capacity in all four neighbors together, so that a square doesn't flap.
- **Is survival a history?** No. Only the latest status is kept, which is alive or dead.

## Rules that must always hold
1. A power cut never loses a seedling or counts one twice. A change that was reported as done
   stays done, and one that was interrupted happened completely or not at all.
2. Every seedling belongs to exactly one active square, even if it stands on a boundary.
3. Child squares take over only when all four are complete.
4. Many seedlings at one position never cause endless splitting.
5. Splitting and rejoining never change a total.
6. Moving or marking a seedling changes nothing else, even if two people work at once.
7. A damaged or missing file is reported. It's never taken for empty land or written over.

## Other rules
- A position has at most two decimal places, and is within a billion meters of 0. It's never rounded.
- The land includes its edges. A seedling can't be planted or moved outside it.
- No command removes a seedling, or changes the land or the capacity.
- A square includes its west and south edges, so a seedling on a boundary belongs to the square
  that's east or north of it.
- The first square starts at the land's southwest corner, and its side is the smallest power of two
  in centimeters that exceeds the land's. No square is smaller than a centimeter.
- Seedlings that all share one position stay in one file, however many they are, and squares rejoin
  if that's all that they hold.
- Planting a tag again at the same position changes nothing. At another position, it's refused.
- An import records each line's status, even for a known seedling, and the last line for a tag wins.
  It never moves a seedling. One bad line refuses all of it, and blank lines are skipped.
- Survival is rounded down to a tenth of a percent, and isn't shown for an empty rectangle.
- A command waits for any other that's changing the register.
- A damaged square stops every change. A search of a rectangle that doesn't touch it still works,
  unless a square is missing too, or parent and child files lie side by side.
- A square is only reported as missing if no file above it or inside it could have its seedlings.
- An incomplete file whose land is covered by its parent or its children gets a warning, and the next
  change renames it to NAME.damaged. If that's taken, it uses NAME.damaged-2, and so on.
- `init` can be repeated with the same settings. It doesn't start afresh in a folder that has
  pending.txt, or any square but an empty first one. If such a folder has no register.txt, the other
  commands report that as missing, and `init` restores it. It takes the land and the capacity on
  trust, as long as the squares and their seedlings fit.
- Other files in the folder are ignored.
