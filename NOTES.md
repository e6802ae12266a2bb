# Notes

## Rules that must always hold
1. A query never misses an item that's within the radius, or exactly on it, and never reports one
   that's farther, whatever the cell size.
2. A query reports no item twice, even if its radius goes round the world.
3. On an axis that wraps, distance is measured the shortest way round.
4. An item stays where I last put it until I move or remove it, and moving it gives the same answers
   as removing it and inserting it again.
5. Memory is in proportion to the items that the grid holds now, however many it once held and
   however much empty space is around them. Spare room in that proportion is allowed, so long as
   it's given back as they leave.
6. Inserting, moving or removing an item takes expected amortised constant time, whatever the cell
   size and the order of the earlier calls, and however crowded its cell is.
7. A huge query doesn't hang: its work is bounded by what the grid holds, and not by its radius.

## Other rules
- A query promises no order, before or after a move. Two answers are the same if they have the same
  items.
- Inserting a key that's there is refused, and so is moving one that isn't. Neither changes anything.
- A huge query may pass over vacant tiles, since their number is bounded by the items held.
- The grid needn't work under `must not panic`. README.md says what to write instead.
- A negative radius finds nothing, as checking each item's distance would.
- Items may share a position. A query at an item's own position finds that item too.
- If an item is exactly halfway round an axis, its offset is the way that doesn't cross the edge.
