# Reviews

## 2027-01-07, after "Find the items in a rectangle"
**No bug was found.**

### What was tried
- A user's program with record keys, against a separate model in Python: about 8,900 random worlds
  of 3,000 calls each, in a plain build, a release and JavaScript. They had cell sizes and worlds
  from 1 to 2^63 - 1, both ends of Int, the limits of the fast paths, radii and rectangles that end
  exactly on an item, many ties, visits that fail, copied grids, and grids that fill and drain.
  Every answer agreed.
- Nine other kinds of key, including an empty record, optionals and very long text. A query inside a
  visit. README.md's three examples.
- The times of inserts, moves, removals and queries with 20,000 and 2,000,000 items in nine layouts,
  including one crowd, lines, colliding tiles and a scatter over all of Int. Nothing was quadratic.
  A change averaged under 2 µs, and the slowest query, for all 2,000,000 in order, took 1.3 s.
- Memory: 120 grids that were each filled to 200,000 items and drained to 10 took no more than 6 did.
- `claim never panics` in a user's program, with Int keys and with record keys. It's proved, though
  `insert` needs a check of `size()` first, which README.md didn't say.

### For the owner to decide
These are all documented, but each could hurt a user. The first two are open in NOTES.md.
1. **A rectangle that's larger than the world leaves out the later laps.** With `wrap_x: 100` and
   "wren" at (5, 0), the corner (0, 0), width 120 and height 10 give only wren (5, 0). The rectangle
   covers it at (105, 0) too, and the ticket says "wherever the rectangle covers an item". A viewer
   that zooms out past the world's width and draws just the answer shows the rest as empty.
2. **A crowd outside a rectangle can slow it.** With cells of 10 and one item at (1, 1), the corner
   (0, 0), width 5 and height 5 take 35 ns. With 1,000 more items at (15, 5), in a cell that it
   doesn't cover, they take 3 µs, and with 1,000,000 they take 3 ms. The same crowds at (25, 5) cost
   nothing. The ticket says that the work depends on the cells that are covered and their items.
3. **`nearest` without a radius can find nothing in a grid that has an item.** With one item at
   (2^63 - 1, 1), the nearest one to (0, 0) is an empty list, since the radius defaults to 2^63 - 1.
   That only matters to a user whose coordinates span about half of Int.

## 2027-01-07, a second look at the same code
**No bug was found.** This looked where the review above didn't.

### What was tried
- Larger grids that live longer, against a separate model in Stet: 110 random worlds with Text keys,
  which grew and shrank between 0 and 140,000 items. Each of the four queries was checked about 7,000
  times, from a parallel loop, with counts for `nearest` of 1 to 20,000. The worlds were shared among
  a plain build, `--no-avx512`, `--min`, `--dev` and Wasm. Every answer agreed. ARM, macOS and Windows
  weren't tried, since their runtimes aren't installed.
- Calls that go back and forth over the points where the grid reorganises itself: 1,200 random cycles
  of inserts, moves and removals in ten layouts, each with 2,048 and with 262,144 items. The worst
  averaged 1.8 µs a call.
- `nearest` among 1,000,000 items in one tile, stored nearest first, farthest first, mixed, and in
  ties of 50,000. The slowest took 0.25 s, for a count of 500,000.
- Memory while 20,000 items come, move and go: its peak didn't rise between 1 and 200 million calls.
- The two benchmark programs, before and after the rectangle: the same output, and no clear change
  in time or memory.
- A grid as a constant, in a Frozen, in a user's generic type, and shared by 1,000 tasks. Eight more
  kinds of key, including variants, boxes and large arrays. Changing the grid in a loop over an
  answer, which stays fast, and inside a visit, which the compiler refuses.
- `stet release` of the package, of a user's program under `must only panic explicitly`, and of one
  with `claim never panics` on a loop of moves, queries and removals. All pass, the second once it
  checks `size()` before `insert`.

### For the owner to decide
The three above still stand. These two could hurt a user as well.
1. **A bad length can turn wrapping off without warning.** README.md says to check a length from
   outside with `Length.of(n)`. That gives none for a bad one, and none is also how `new` is told that
   an axis doesn't wrap. So `Grid<Int>.new(cell_size: 10, wrap_x: Length.of(n))` compiles, and with n
   of 0 it makes a world that doesn't wrap, where `wrap_x: n` panics. README.md doesn't show the
   `else` that the check needs.
2. **One `move` can take longer than a frame.** README.md says that a call may reorganise the whole
   grid, but gives only average times. In a flock that drifts for 50 frames, the slowest `move` took
   0.3 ms with 10,000 items, 15 ms with 100,000 and 190 ms with 1,000,000, at 100 cells to an item.
   With three items to a cell it took 0.1, 4 and 52 ms. SPEC.md only asks for amortised time, but a
   controller with a deadline would notice.

## 2027-01-07, what the owner decided
The first review's three points are settled: what the grid does is right, and NOTES.md has each as a
rule. For the second's two, the grid stays as it is, and README.md shows how to refuse a bad length
and gives the slowest calls' times.
