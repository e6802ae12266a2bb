# Notes

## Open questions
None.

## Rules that must always hold
1. A radius query never misses an item that's within the radius, or exactly on it, and never reports
   one that's farther, whatever the cell size.
2. A query reports no item twice, even if its radius or its rectangle goes round the world.
3. On an axis that wraps, distance is measured the shortest way round.
4. An item stays where I last put it until I move or remove it, and moving it gives the same answers
   as removing it and inserting it again.
5. Memory is in proportion to the items that the grid holds now, however many it once held and
   however much empty space is around them. Spare room in that proportion is allowed, so long as
   it's given back as they leave.
6. Inserting, moving or removing an item takes expected amortised constant time, whatever the cell
   size and the order of the earlier calls, and however crowded its cell is.
7. A huge query doesn't hang: its work is bounded by what the grid holds, and not by its radius or
   its rectangle's size.
8. The nearest items are exactly those that checking every item's distance would give, nearest first
   and each once. No candidate that's left out is as near as one that's returned.
9. Which items are nearest depends only on where the items are now and on what's asked, and never on
   the cell size or on the calls that put them there.
10. A search for the nearest doesn't hang, however empty the world is and however large the radius
    or the count.
11. A rectangle's answer misses no item that's inside it or on its edge, and has none that's outside
    it, whatever the cell size.
12. Stepping from a rectangle's corner by an item's offset leads to where that item is.
13. If I check a length as README.md shows, a bad one is refused, and never gives me a world that
    doesn't wrap.
14. However far I am from a sparse flock, finding the nearest costs at most in proportion to the
    items held, apart from ordering them.
15. An aisle doesn't pay for the square around it, whichever axis it runs along.

## Other rules
- An axis with no length doesn't wrap, even if that none came from a check that failed. So wherever
  the check is recommended, there's a warning of this.
- A radius query promises no order, before or after a move. Two answers are the same if they have
  the same items.
- Inserting a key that's there is refused, and so is moving one that isn't. Neither changes anything.
- A huge query may pass over vacant tiles, since their number is bounded by the items held.
- The grid needn't work under `must not panic`. README.md says what to write instead.
- A negative radius finds nothing, as checking each item's distance would.
- Items may share a position. A query at an item's own position finds that item too.
- If an item is exactly halfway round an axis, its offset is the way that doesn't cross the edge.
- The candidates for `nearest` are the items that are within its radius and that its test accepts.
  One is returned just when fewer than `count` are strictly nearer, so a tie is never split, and a
  count of zero or less finds nothing. Those that tie come in no promised order.
- Without a radius, `nearest` uses 2^63 - 1, so it still leaves out an item that's farther than that.
- `nearest` asks its test at most once about an item, and never about one outside the radius. It asks
  in no promised order, and may ask about an item that it doesn't return. If the test fails, the
  search stops with that failure.
- The work of `nearest` depends on the cells and items out to about its last item, or out to the
  radius if there are too few candidates. It's at most in proportion to the items held, apart from
  ordering them, and a huge count sets no memory aside. It may be the lesser of those two bounds, so
  in a grid with fewer tiles than there are cells out to its last item, far items can raise the work
  as far as those cells would cost.
- A rectangle runs from its corner to that corner plus its width and height. On an axis that wraps it
  carries on across the edge, and its corner may be outside the world. On one that doesn't, it may
  reach past the end of Int, and covers nothing there.
- A rectangle's offsets run from 0 to its width and height, so they needn't be the shortest way
  round. Its items come in no promised order.
- A rectangle that laps the world gives each item once, with its lowest offset on each axis.
- A width or height of zero makes a line or a point, and a negative one finds nothing.
- A rectangle's work depends on the tiles that it touches, and may include every item of each, even
  those in a cell that it doesn't cover.
