# Notes

## Open questions
None.

## Rules that must always hold
1. A radius query or a rectangle misses no item that's inside it or on its edge, and has none that's
   outside it, whatever the cell size.
2. A query reports no item twice, even if its radius or its rectangle goes round the world.
3. On an axis that wraps, distance is measured the shortest way round.
4. Stepping from a rectangle's corner by an item's offset leads to where that item is.
5. The nearest items are exactly those that checking every item's distance would give, nearest
   first. No candidate that's left out is as near as one that's returned. So they depend only on
   where the items are now and on what's asked, and never on the cell size or on earlier calls.
6. An item stays where I last put it until I move or remove it. Moving it gives the same answers as
   removing it and inserting it again, apart from any order that isn't promised.
7. If I check a length as README.md shows, a bad one is refused, and never gives me a world that
   doesn't wrap. Wherever the check is recommended, there's a warning of that trap.
8. Memory is in proportion to the items that the grid holds now, however many it once held and
   however much empty space is around them. Spare room in that proportion is allowed, so long as
   it's given back as they leave. A huge count for `nearest` sets no memory aside.
9. Inserting, moving or removing an item takes expected amortised constant time, whatever the cell
   size and the order of the earlier calls, and however crowded its cell is.
10. No query hangs. Its work is at most in proportion to the items held, apart from ordering the
    nearest, however large its radius, count or rectangle, however empty the world, and however far
    off the items are. That allows for passing over vacant tiles, since the items bound their
    number. A query that needs less of the world pays only for that:
    - `nearest` pays for the cells and items out to about its last item, or out to the radius if
      there are too few candidates. It may pay the lesser of the two bounds, so in a grid with fewer
      tiles than those cells, far items can raise its work as far as those cells would cost.
    - A rectangle pays for the tiles that it touches, with all of their items. So an aisle doesn't
      pay for the square around it, whichever axis it runs along.

## Other rules
- A radius query with a negative radius finds nothing, as checking each item's distance would.
- Items may share a position. A query at an item's own position finds that item too.
- On an axis that doesn't wrap, a rectangle may reach past the end of Int, and covers nothing there.
