# spatialgrid
Tracks points that move in a plane, and finds those within a radius of any spot, the few that are nearest to it, or those in a rectangle: each bird's neighbours in a flock, the robots that are getting too close, or whatever is on screen. Either axis may wrap around.

Add it to your project with `stet add DIR me/spatialgrid`, where DIR is this folder.

```stet
import me/spatialgrid { Grid, Point }

fn main() {
  // x runs from 0 to 99 and then starts again. y doesn't wrap.
  var birds = Grid<Text>.new(cell_size: 10, wrap_x: 100)
  birds.insert("wren", Point { x: 50, y: 24 })
  birds.insert("robin", Point { x: 30, y: 20 })
  birds.move("wren", Point { x: 98, y: 24 })

  here = Point { x: 1, y: 20 }
  for name in birds.within(here, 5) { Console.print(name) }  // wren

  birds.each_within(here, 5, (name, offset) => {
    Console.print("{name} is {offset.x}, {offset.y} away")  // wren is -3, 4 away
  })
}
```

demo/main.stet is a longer example, with warehouse robots.

| Call | What it does |
|-|-|
| `Grid<K>.new(cell_size, wrap_x, wrap_y)` | Makes an empty grid. K is any key that a Map could own and copy. Leave out a `wrap_` for an axis that doesn't wrap. |
| `insert(key, at)` | Adds an item, or fails with `:already_present`. A grid holds up to `max_size` items, which is 2^32 - 2, and one more is a panic. |
| `move(key, to)` | Moves an item, or fails with `:missing`. |
| `remove(key)` | Removes an item, and returns where it was, or none. |
| `within(center, radius)` | Returns the key of each item that's at most `radius` away, once, in no particular order. |
| `each_within(center, radius, visit)` | Calls `visit(key, offset)` for the same items, where `offset` is the shortest step from `center` to the item. It stops if `visit` fails. |
| `nearest(center, count, radius, accepts)` | Returns the `count` nearest items and any that tie with the last, nearest first. Each is a `Neighbour`, with a `key` and an `offset`. You can leave out `radius`, `accepts` or both. |
| `within_rectangle(corner, width, height)` | Returns each item that's inside a rectangle or on its edge, once, in no particular order. Each is a `Neighbour`, whose `offset` is from `corner`. |
| `position(key)`, `has(key)` | Look an item up. |
| `size()`, `occupied_cells()` | Count the items, and the cells that hold any. |
| `wrap(point)` | Brings a point inside the world. The other calls do this for you, so `position` returns a wrapped point. |

**Coordinates are Ints,** so that no answer depends on rounding, and any Int will do. If you simulate in floats, choose a unit that's fine enough, such as a millimetre, and round to it.

## A length from outside
The cell size and the `wrap_` lengths have to be at least 1. Check one that comes from outside with `Length.of(n) else …`, and refuse it in the `else`.

**Never give a check's result straight to `new`.** A check that fails gives none, and to `new`, none means that the axis doesn't wrap. So with a width of 0 you'd get no warning, and a world in which neighbours across the edge go unnoticed. The same goes for `wrap_y`, and for anything else that gives none when it fails, such as `text.to_int()`.

```stet
import me/spatialgrid { Grid, Length, Point }

type BadWidth { width: Int }

fn make_sky(width: Int) -> Grid<Text> {
  // Without the `else`, a bad width would be none, and x wouldn't wrap.
  wrap_x: Length = Length.of(width) else fail BadWidth { width }
  Grid<Text>.new(cell_size: 10, wrap_x)
}

fn main() -> u8 {
  width = Env.args().first()?.to_int() else {
    Log.line("give the world's width as a number")
    return 1
  }

  var birds = make_sky(width) catch e {
    Log.line("a world can't be {e.width} wide")
    return 1
  }

  birds.insert("wren", Point { x: 98, y: 24 })
  birds.each_within(Point { x: 1, y: 20 }, 5, (name, offset) => {
    Console.print("{name} is {offset.x}, {offset.y} away")  // With 100: wren is -3, 4 away
  })

  0
}
```

## The nearest few
```stet
import me/spatialgrid { Grid, Point }

fn main() {
  var birds = Grid<Text>.new(cell_size: 10)
  here = Point { x: 0, y: 0 }
  birds.insert("wren", here)
  birds.insert("robin", Point { x: 1, y: 0 })
  birds.insert("lark", Point { x: 3, y: 4 })
  birds.insert("owl", Point { x: -5, y: 0 })
  birds.insert("swift", Point { x: 900, y: 900 })

  // The wren's two nearest others are the robin, and then the lark and the owl, which tie.
  for bird in birds.nearest(here, 2, accepts: name => name != "wren") {
    Console.print("{bird.key} is {bird.offset.x}, {bird.offset.y} away")
  }
}
```

The candidates are the items that are within `radius`, boundary included, and whose keys `accepts` returns true for. Without a radius it's 2^63 - 1, and without a test every key is accepted. If there are fewer candidates than `count`, you get them all. A count of zero or less finds nothing, and so does a negative radius.

**A tie is never split.** A candidate is returned just when fewer than `count` candidates are strictly nearer, so the answer can be longer than `count`, as it is above. Those at the same distance come in no promised order. If you need exactly `count`, break the tie by a rule of your own, since just cutting the list would make your answer depend on the grid's cell size and history.

`accepts` is asked at most once about an item, and never about one outside the radius. It's asked in no particular order, and may be asked about an item that isn't returned. If it fails, the search stops with that failure.

## A rectangle
```stet
import me/spatialgrid { Grid, Point }

fn main() {
  var birds = Grid<Text>.new(cell_size: 10, wrap_x: 100)
  birds.insert("wren", Point { x: 98, y: 24 })
  birds.insert("robin", Point { x: 10, y: 20 })
  birds.insert("owl", Point { x: 51, y: 20 })

  // The screen lies across the edge. It shows the wren at 3, 4 and the robin at 15, 0.
  for bird in birds.within_rectangle(Point { x: 95, y: 20 }, width: 15, height: 5) {
    Console.print("draw {bird.key} at {bird.offset.x}, {bird.offset.y}")
  }
}
```

Give the corner with the lowest x and y, which may be outside the world. Edges are included, so an offset's x is from 0 to `width`, and its y from 0 to `height`. A width or height of zero makes a line or a point, and a negative one finds nothing.

**An item comes only once,** even if the rectangle goes all the way round the world and covers it again. It has the lowest of its offsets. To draw it on every lap, keep adding `wrap_x` to the offset's x while that's at most `width`, and likewise for y.

## Speed
The cell size never changes what's found, but it matters for speed. Start with your usual radius. Inserting, moving and removing take expected amortised constant time, though a single call may reorganise the whole grid. Items are kept in tiles of two by two cells. A query goes through the tiles in the square around its circle, or through all the stored ones if those are fewer, so even the largest radius costs no more than a look at every item. Memory is in proportion to the items, however far apart they are, and is given back as they leave.

The grid is fastest when:
- the radius is no more than the cell size,
- the cell size is no more than 8,192, so choose a unit no finer than you need, and
- items are moved in the same order in each frame, which saves hashing their keys.

These times are from bench/main.stet (`stet build bench/main.stet`), with Int keys in a world that wraps, and a radius of one cell.

| Items | Cell size | To a cell | A query finds | `move` | `within` |
|-:|-:|-:|-:|-:|-:|
| 10,000 | 1,000 | 0.1 | 1 | 30 ns | 45 ns |
| 10,000 | 1,000 | 3 | 10 | 30 ns | 130 ns |
| 10,000 | 1,000 | 30 | 95 | 30 ns | 560 ns |
| 10,000 | 1,000,000 | 3 | 10 | 40 ns | 290 ns |
| 1,000,000 | 1,000 | 3 | 10 | 320 ns | 510 ns |

**One call can take far longer than the average.** The grid reorganises itself as it fills and empties, and every few frames while its items move, and a single call does all of that work. If you have a deadline, allow for a pause that grows with the number of items. These times are from bench/slowest.stet, for a flock in cells of 1,000 that's inserted, drifts for 50 frames by up to a fifth of a cell along each axis, and is removed.

| Flock | Items | To a cell | Average `move` | Slowest `move` | Slowest `insert` | Slowest `remove` |
|-|-:|-:|-:|-:|-:|-:|
| Sparse | 10,000 | 0.01 | 27 ns | 0.3 ms | 0.1 ms | 0.2 ms |
| Sparse | 100,000 | 0.01 | 51 ns | 5 ms | 4 ms | 4 ms |
| Sparse | 1,000,000 | 0.01 | 95 ns | 90 ms | 53 ms | 57 ms |
| Middling | 10,000 | 3 | 24 ns | 0.08 ms | 0.06 ms | 0.05 ms |
| Middling | 100,000 | 3 | 43 ns | 1.3 ms | 0.9 ms | 0.5 ms |
| Middling | 1,000,000 | 3 | 120 ns | 47 ms | 21 ms | 20 ms |

Each is the median of three runs, and none is a limit: a second try on the same machine gave up to three times as much. So run the benchmark on your own machine, which takes about two minutes. These averages are of a flock that has been moving for a while, whereas the 320 ns above is of its first frame.

These are two whole programs, counting their own time and memory as well as the grid's.

| Program | Its load | Time | Peak memory |
|-|-|-:|-:|
| bench/flock.stet | 100,000 birds each visit 10 to 40 neighbours and move, for 100 frames | 2.3 s | 10 MB |
| bench/warehouse.stet | 5,000 named robots each move and list those nearby, for 5,000 ticks | 2.2 s | 2.2 MB |

`nearest` goes outward through the tiles, and stops soon after its last item, so a generous radius costs nothing. Once it would have to look in as many places as there are stored tiles, it goes through those instead, and only measures the items of the nearest. If it has to visit them all, as when the test turns down every key, it puts them all in order of distance, which took 6 s for 5,000,000 tiles. These times are from bench/nearest.stet, for a bird's eight nearest others among 100,000, in cells of 1,000. "By hand" starts with a radius of one cell, doubles it until there are enough, and sorts. That's still quicker where a radius of one cell happens to find about as many as you want.

| The bird | To a cell | `nearest` | By hand |
|-|-:|-:|-:|
| In a sparse flock | 0.1 | 6.2 µs | 6.3 µs |
| In a middling flock | 3 | 1.1 µs | 0.8 µs |
| In a dense flock | 100 | 3.2 µs | 6.9 µs |
| A straggler, 10,000 cells from the sparse flock | 0.1 | 3,300 µs | 7,700 µs |
| A straggler, as far from the middling flock | 3 | 310 µs | 5,500 µs |
| A straggler, as far from the dense flock | 100 | 15 µs | 4,700 µs |

`within_rectangle` goes through the tiles that the rectangle touches, or through all the stored ones if those are fewer, so a long aisle doesn't pay for the circle around it. It checks every item of a tile that it touches, so a crowd in the next cell can add to its work. It checks them one at a time, so for a shape that's nearly square, `each_within` on the circle around it can still be quicker.

## What's proved
These hold for any grid, whatever its cell size, its world and the calls that made it, and for any position, radius and rectangle. They're about the code that really runs, fast paths included. The claims are in src/grid.stet and proved.stet.
- `within` returns exactly the items whose distance is at most the radius, and none of them twice.
- On an axis that wraps, that distance is the shortest way round.
- `each_within` visits those same keys, once each. Each offset is the shortest step to its item. If both ways round are equally short, it's the one that doesn't cross the edge.
- `nearest` returns only items that are within the radius and accepted, nearest first, once each and with those same offsets. It goes past `count` only with items that tie with the last. It leaves a candidate out only if it returns at least `count`, all of them strictly nearer.
- Two grids that wrap alike and have the same items in the same places give the same nearest items, whatever their cell sizes and the calls that made them.
- `within_rectangle` returns exactly the items that are inside the rectangle or on its edge, and none of them twice. Each offset is from 0 to the width and height, leads from the corner to its item, and is the lowest that does.
- A rectangle around the spot where an item was put finds it.
- `insert`, `move` and `remove` change their own item as asked, leave every other where it was, and keep `size` right. `insert` fails just when the key is already there. `move` fails, and `remove` returns none, just when it isn't. In those cases nothing changes.
- After a move, every position and any radius query's items are the same as after removing the item and inserting it again.
- A radius query at the spot where an item was put finds it, and if one item is within a radius of another, the reverse is true too.
- `new`, `insert`, `move`, `remove`, `position`, `wrap`, `within`, `nearest` and `within_rectangle` always end, and never panic, short of running out of memory or inserting more than `max_size` items.
- `occupied_cells` is the number of cells that hold an item.
- Empty space isn't stored: only a tile that holds an item is in the hash table.
- The grid's main lists stay in proportion to its items, however far apart they are and however many there once were. With n items it has at most 4n + 9 tiles, 32n + 73 slots in the hash table and 3n + 34 entries for items.
- A new grid is empty, and has the cells and the wrapping that it was asked for. `wrap` returns the same spot, inside the world, and `has` agrees with `position`.

Where the proofs stop:
- Most of these rules are proved with both Int keys and Text keys. Those about `each_within`, `within_rectangle` or several calls together are proved with Text keys, and the two about what's stored with Int keys. The code is the same for other keys, but they're only tested.
- `each_within` is proved with a `visit` that lists what it's given, and never fails.
- `nearest` is proved with an `accepts` that looks a Text key up in any set, and with one that turns down a single Int key. One that fails or changes something is only tested, and one that panics or never ends takes the search with it.
- What `nearest` does when you leave out `radius` or `accepts` is only tested.
- No limit on bytes or on time is proved. The limits above count the lengths of three lists, and not their spare capacity or the rest of the grid.
- The proofs assume that the standard library keeps its claims, as when it sorts a list.

To rule out a panic in your own code that uses a grid, write `claim never panics` on that function. If it calls `insert`, check `size() < max_size` first, or the claim can't be proved. `must not panic` refuses the grid's calls, since it doesn't take their claims into account.

## What's only tested
- That `nearest` stops when its test fails, and asks it at most once about each item in range and never about another (tests/nearest.tests and tests/model.tests). The last two are proved of `ask` in src/nearest.stet, but nothing proves that the test is only called from there.
- That `nearest` takes at most twice the work with 100 times the items beyond its last, with a huge radius or count, or from a million times as far away, and at most twice as much for each item when 100 times as many tie. test/costs.py counts that work.
- That `nearest` takes at most twice the work for each item held when a sparse flock has up to 1,000 times the items and is as far off as 2^60, whether or not the world wraps. test/costs.py counts that work.
- That `within_rectangle` takes at most twice the work with 100 times the items outside it, along an aisle on either axis or across the edges of the world, and that a huge rectangle's work doesn't grow with its size. test/costs.py counts that work.
- That spare capacity is given back as items leave, and that items which roam don't use up more. test/costs.py measures the bytes that a grid really holds.
- That a small query takes at most twice the work in a grid of 100 times the items, on each of its paths, and so does a move in a cell that's 100 times as crowded. Nor does a huge query's work grow with its radius. test/costs.py counts that work.
- That `insert`, `move` and `remove` take at most twice the work, on average, with 100 times the items. test/costs.py counts that too, as a grid fills and empties, as its items travel, and as they scatter and gather again. It also counts each kind of call alone, for flocks of up to 200,000 items in small and large cells, with and without moves that are out of turn. The count includes copying a list, though a copy that's rare enough can still fit in that limit.
- That `each_within` stops when a visit fails, and visits keys in the order that `within` lists them.
- That the built code, with its vector instructions, prints what it did before the tuning for the two programs above (test/loads.sh).
- That the example under "A length from outside" refuses a width below 1, and otherwise wraps at just that width. test/lengths.py runs it as it's written there.
- That a program which adds the package has none of these proofs to do again (test/user.sh), unless it makes claims of its own that rely on them. It then proves the ones that it needs, which takes about a minute the first time. slow/user_claims.sh tries that with each call, and the gate doesn't run it.

Every answer is also compared with a model that checks each item, on grids that are built by generated calls (tests/model.tests). How long a call takes is only measured, by the benchmarks.

## Changing it
The proofs work from a model that a build drops: each tile lists its `members`, and `Items.model` says where each key is. `Points.is_valid` ties those to what's really stored, and each change has to keep it (src/index.stet and src/layout.stet have the lemmas). A query notes its visits in a log, and src/scene.stet shows that the log has the right items. A search for the nearest notes its test's answers instead, and src/proofs/nearest.stet shows that each item is either asked about or too far away. A rectangle's search needs no log, and its terms are in src/proofs/rectangle.stet. `stet prove` takes about ten minutes from nothing, so name the function that you're working on. After changing a claim or a lemma, run slow/user_claims.sh, since a proof that passes here can still fail in a user's program.
