# Notes

## Open questions about the spec
- **How are positions given?** The spec doesn't say. They're meters east and north on a flat grid,
  such as UTM, to the centimeter. Latitude and longitude would have to be converted first.
- **How is a seedling identified?** By the whole number on its tag, which field staff supply. So a
  command can be repeated after a power cut without planting anything twice.
- **Does a rectangle include its edges?** Yes, all four. So the totals of two rectangles that share
  an edge both count a seedling that stands on it.
- **What are crowded and sparse?** Crowded is more seedlings than the register's capacity. Sparse is
  at most half the capacity in all four neighbors together, so that a square doesn't flap.
- **Is survival a history?** No. Only the latest status is kept, which is alive or dead.

## Rules that must always hold
1. A power cut never loses a seedling or counts one twice. A change that was reported as done
   stays done, and one that was interrupted happened completely or not at all.
2. Every seedling belongs to exactly one active square, even if it stands on a boundary.
3. Child squares take over only when all four are complete.
4. Many seedlings at one position never cause endless splitting.
5. Splitting and rejoining never change a total.
6. Moving or marking a seedling changes nothing else, even if two people work at once.
7. A damaged or missing file is reported. It's never taken for empty land or written over.
