# Reviews

## 2027-01-07, after "Find the items in a rectangle"
**No bug was found.**

### What was tried
- A user's program with record keys, against a separate model in Python: about 8,900 random worlds
  of 3,000 calls each, in a plain build, a release and JavaScript. They had cell sizes and worlds
  from 1 to 2^63 - 1, both ends of Int, the limits of the fast paths, radii and rectangles that end
  exactly on an item, many ties, visits that fail, copied grids, and grids that fill and drain.
  Every answer agreed.
- Nine other kinds of key, including an empty record, optionals and very long text. A query inside a
  visit. README.md's three examples.
- The times of inserts, moves, removals and queries with 20,000 and 2,000,000 items in nine layouts,
  including one crowd, lines, colliding tiles and a scatter over all of Int. Nothing was quadratic.
  A change averaged under 2 µs, and the slowest query, for all 2,000,000 in order, took 1.3 s.
- Memory: 120 grids that were each filled to 200,000 items and drained to 10 took no more than 6 did.
- `claim never panics` in a user's program, with Int keys and with record keys. It's proved, though
  `insert` needs a check of `size()` first, which README.md didn't say.

### For the owner to decide
These are all documented, but each could hurt a user. The first two are open in NOTES.md.
1. **A rectangle that's larger than the world leaves out the later laps.** With `wrap_x: 100` and
   "wren" at (5, 0), the corner (0, 0), width 120 and height 10 give only wren (5, 0). The rectangle
   covers it at (105, 0) too, and the ticket says "wherever the rectangle covers an item". A viewer
   that zooms out past the world's width and draws just the answer shows the rest as empty.
2. **A crowd outside a rectangle can slow it.** With cells of 10 and one item at (1, 1), the corner
   (0, 0), width 5 and height 5 take 35 ns. With 1,000 more items at (15, 5), in a cell that it
   doesn't cover, they take 3 µs, and with 1,000,000 they take 3 ms. The same crowds at (25, 5) cost
   nothing. The ticket says that the work depends on the cells that are covered and their items.
3. **`nearest` without a radius can find nothing in a grid that has an item.** With one item at
   (2^63 - 1, 1), the nearest one to (0, 0) is an empty list, since the radius defaults to 2^63 - 1.
   That only matters to a user whose coordinates span about half of Int.
