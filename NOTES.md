# Notes

## Open questions
- Does "the same answers" after a move include their order? We take an answer to be the items that
  are found, and promise no order. Fixing one would slow down every move or every query.
- SPEC.md doesn't say what inserting a key twice, or moving a key that isn't there, should do. Both
  are refused, since either is probably the caller's mistake.
- How strict is "only occupied cells take up memory"? We take it to mean that empty space costs
  nothing, and allow spare room in proportion to the items. Cells are stored in tiles of four, so a
  tile also keeps a count for each of its empty cells.

## Rules that must always hold
1. A query never misses an item that's within the radius, or exactly on it, and never reports one
   that's farther, whatever the cell size.
2. A query reports no item twice, even if its radius goes round the world.
3. On an axis that wraps, distance is measured the shortest way round.
4. An item stays where I last put it until I move or remove it, and moving it gives the same answers
   as removing it and inserting it again.
5. Memory depends on the items that the grid holds, and not on the empty space around them.
6. A move takes expected amortised constant time, however crowded its cell is.
7. A huge query doesn't hang: its work is bounded by what the grid holds, and not by its radius.

## Other rules
- A negative radius finds nothing, as checking each item's distance would.
- Items may share a position. A query at an item's own position finds that item too.
- If an item is exactly halfway round an axis, its offset is the way that doesn't cross the edge.
