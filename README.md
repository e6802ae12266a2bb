# spatialgrid
This package keeps track of points that move in a plane, and tells you which of them are near a given spot. A flocking simulation can use it to find each bird's neighbours, a warehouse controller to spot robots that are getting too close, and a game to find whatever is on screen. Either axis may wrap around. Its answers are exactly those that checking every item would give, but it usually only looks at the items nearby.

## Using it
Add it to your project with `stet add DIR me/spatialgrid`, where DIR is this folder. Insert your items once. Then, in each frame, move them and ask for their neighbours.

```stet
import me/spatialgrid { Grid, Point }

const sight = 10

data Bird { name: Text, position: Point, speed: Int }

fn main() {
  var birds: List<Bird> = [
    Bird { name: "wren", position: Point { x: 90, y: 24 }, speed: 4 },
    Bird { name: "robin", position: Point { x: 9, y: 20 }, speed: -4 },
    Bird { name: "owl", position: Point { x: 50, y: 70 }, speed: 1 },
  ]

  // x runs from 0 to 99 and then starts again. y doesn't wrap.
  var sky = Grid<Text>.new(cell_size: sight, wrap_x: 100)
  for bird in birds { sky.insert(bird.name, bird.position) }

  for frame in 1..=3 {
    for edit bird in birds {
      bird.position.x += bird.speed
      sky.move(bird.name, bird.position)
    }

    for bird in birds {
      sky.each_within(bird.position, sight, (other, offset) => {
        // A bird finds itself too.
        if other != bird.name {
          Console.print("frame {frame}: {bird.name} sees {other} at {offset.x}, {offset.y}")
        }
      })
    }
  }
}
```

The wren and the robin meet across the edge of the world, so it prints this:

```text
frame 2: wren sees robin at 3, -4
frame 2: robin sees wren at -3, 4
frame 3: wren sees robin at -5, -4
frame 3: robin sees wren at 5, 4
```

**Coordinates are Ints,** so that no answer depends on rounding, and any Int will do. If you simulate in floats, choose a unit that's fine enough, such as a millimetre, and round to it. The cell size only affects speed, and your usual radius is a good choice. If it or the world's size comes from outside your program, read [A length from outside](#a-length-from-outside) first.

| Call | What it does |
|-|-|
| `Grid<K>.new(cell_size, wrap_x, wrap_y)` | Makes an empty grid. K is any key that a Map could own and copy. Leave out a `wrap_` for an axis that doesn't wrap. |
| `insert(key, at)` | Adds an item, or fails with `:already_present` and changes nothing. A grid holds up to `max_size` items, which is 2^32 - 2, and one more is a panic. |
| `move(key, to)` | Moves an item, or fails with `:missing` and changes nothing. |
| `remove(key)` | Removes an item, and returns where it was, or none. |
| `within(center, radius)` | Returns the key of each item that's at most `radius` away, once, in no particular order. |
| `each_within(center, radius, visit)` | Calls `visit(key, offset)` for the same items, where `offset` is the shortest step from `center` to the item. It stops if `visit` fails. |
| `nearest(center, count, radius, accepts)` | Returns the `count` nearest items and any that tie with the last, nearest first. Each is a `Neighbour`, with a `key` and an `offset`. You can leave out `radius`, `accepts` or both. |
| `within_rectangle(corner, width, height)` | Returns each item that's inside a rectangle or on its edge, once, in no particular order. Each is a `Neighbour`, whose `offset` is from `corner`. |
| `position(key)`, `has(key)` | Look an item up. |
| `size()`, `occupied_cells()` | Count the items, and the cells that hold any. |
| `wrap(point)` | Brings a point inside the world. The other calls do this for you, so `position` returns a wrapped point. |

demo/main.stet is another example, with warehouse robots.

## What's proved
These promises hold for any grid, whatever its cell size, its world and the calls that made it, and for any position, radius and rectangle. They're about the code that really runs, fast paths included.

**Finding items**
- `within` returns exactly the items whose distance is at most the radius, and none of them twice.
- On an axis that wraps, that distance is the shortest way round.
- `each_within` visits those same keys, once each. Each offset is the shortest step to its item. If both ways round are equally short, it's the one that doesn't cross the edge.
- `nearest` returns only items that are within the radius and accepted, nearest first, once each and with those same offsets. It goes past `count` only with items that tie with the last. It leaves a candidate out only if it returns at least `count`, all of them strictly nearer.
- Two grids that wrap alike and have the same items in the same places give the same nearest items, whatever their cell sizes and the calls that made them.
- `within_rectangle` returns exactly the items that are inside the rectangle or on its edge, and none of them twice. Each offset is from 0 to the width and height, leads from the corner to its item, and is the lowest that does.
- A radius query at the spot where an item was put finds it, and so does a rectangle around that spot. If one item is within a radius of another, the reverse is true too.

**Making and changing a grid**
- A new grid is empty, and has the cells and the wrapping that it was asked for. `wrap` returns the same spot, inside the world, and `has` agrees with `position`.
- `insert`, `move` and `remove` change their own item as asked, leave every other where it was, and keep `size` right. `insert` fails just when the key is already there. `move` fails, and `remove` returns none, just when it isn't. In those cases nothing changes.
- After a move, every position and any radius query's items are the same as after removing the item and inserting it again.
- `occupied_cells` is the number of cells that hold an item.

**Ending, and staying small**
- `new`, `insert`, `move`, `remove`, `position`, `wrap`, `within`, `nearest` and `within_rectangle` always end, and never panic, short of running out of memory or inserting more than `max_size` items.
- Empty space isn't stored. Items are kept in *tiles* of two by two cells, and only a tile that holds an item is in the hash table.
- The grid's main lists stay in proportion to its items, however far apart they are and however many there once were. With n items it has at most 4n + 9 tiles, 32n + 73 slots in the hash table and 3n + 34 entries for items.

### Where the proofs stop
- Most of these promises are proved with both Int keys and Text keys. Those about `each_within`, `within_rectangle` or several calls together are proved with Text keys, and the last two with Int keys. The code is the same for other keys, but they're only tested.
- `each_within` is proved with a `visit` that lists what it's given, and never fails.
- `nearest` is proved with an `accepts` that looks a Text key up in any set, and with one that turns down a single Int key. One that fails or changes something is only tested, and one that panics or never ends takes the search with it.
- What `nearest` does when you leave out `radius` or `accepts` is only tested.
- No limit on bytes or on time is proved. The limits above count the lengths of three lists, and not their spare capacity or the rest of the grid.
- The proofs assume that the standard library keeps its claims, as when it sorts a list.

## What's only tested
These promises rest on tests, and not on proofs.
- A small query stays cheap in a large grid, and a long aisle doesn't pay for the square around it.
- A huge radius, count or rectangle doesn't pay for empty space, and nor does a search from far away. At worst a query's work is in proportion to the items held, apart from ordering the nearest.
- Inserting, moving and removing take constant work on average, however large the grid and however crowded the cell.
- The bytes that a grid holds are in proportion to its items, and are given back as they leave.
- `each_within` stops when a visit fails, and visits keys in the order that `within` lists them.
- `nearest` stops when its test fails. It asks that test at most once about each item in range, and never about another.
- A visit, or the test of `nearest`, may query the same grid.
- The built code, with its vector instructions, gives the same answers on two large simulations as it did before it was tuned.
- The first example prints what's shown, and the one that checks a length refuses any below 1.
- A program that adds the package has none of our proofs to do again, unless its own claims rely on them.

The tests of work count it in a smaller load and a larger one, and allow the larger to cost twice as much, so a slow step that's rare enough could get past them. How long a call takes is only measured, by the benchmarks. Every kind of answer is also compared with a model that checks each item, on grids that are built by generated calls.

## A length from outside
The cell size and the `wrap_` lengths have to be at least 1. Check one that comes from outside with `Length.of(n) else …`, and refuse it in the `else`.

**Never give a check's result straight to `new`.** A check that fails gives none, and to `new`, none means that the axis doesn't wrap. So with a width of 0 you'd get no warning, and a world in which neighbours across the edge go unnoticed. The same goes for `wrap_y`, and for anything else that gives none when it fails, such as `text.to_int()`.

```stet
import me/spatialgrid { Grid, Length, Point }

type BadWidth { width: Int }

fn make_sky(width: Int) -> Grid<Text> {
  // Without the `else`, a bad width would be none, and x wouldn't wrap.
  wrap_x: Length = Length.of(width) else fail BadWidth { width }
  Grid<Text>.new(cell_size: 10, wrap_x)
}

fn main() -> u8 {
  width = Env.args().first()?.to_int() else {
    Log.line("give the world's width as a number")
    return 1
  }

  var birds = make_sky(width) catch e {
    Log.line("a world can't be {e.width} wide")
    return 1
  }

  birds.insert("wren", Point { x: 98, y: 24 })
  birds.each_within(Point { x: 1, y: 20 }, 5, (name, offset) => {
    Console.print("{name} is {offset.x}, {offset.y} away")  // With 100: wren is -3, 4 away
  })

  0
}
```

## The nearest few
This finds the wren's seven nearest others, in the first example's sky.

```stet
others = sky.nearest(birds[0].position, 7, accepts: name => name != "wren")
```

The candidates are the items that are within `radius`, boundary included, and whose keys `accepts` returns true for. Without a radius it's 2^63 - 1, and without a test every key is accepted. If there are fewer candidates than `count`, you get them all. A count of zero or less finds nothing, and so does a negative radius.

**A tie is never split.** A candidate is returned just when fewer than `count` candidates are strictly nearer, so the answer can be longer than `count`. Those at the same distance come in no promised order. If you need exactly `count`, break the tie by a rule of your own, since just cutting the list would make your answer depend on the grid's cell size and history.

`accepts` is asked at most once about an item, and never about one outside the radius. It's asked in no particular order, and may be asked about an item that isn't returned. If it fails, the search stops with that failure.

## A rectangle
This draws a screen that lies across the edge of that sky.

```stet
for bird in sky.within_rectangle(Point { x: 95, y: 20 }, width: 15, height: 5) {
  Console.print("draw {bird.key} at {bird.offset.x}, {bird.offset.y}")
}
```

Give the corner with the lowest x and y, which may be outside the world. Edges are included, so an offset's x is from 0 to `width`, and its y from 0 to `height`. A width or height of zero makes a line or a point, and a negative one finds nothing.

**An item comes only once,** even if the rectangle goes all the way round the world and covers it again. It has the lowest of its offsets. To draw it on every lap, keep adding `wrap_x` to the offset's x while that's at most `width`, and likewise for y.

## Speed
Inserting, moving and removing take expected amortised constant time. The grid is fastest when:
- the radius is no more than the cell size,
- the cell size is no more than 8,192, so choose a unit no finer than you need, and
- items are moved in the same order in each frame, which saves hashing their keys.

With 10,000 items, a `move` then takes about 30 ns, and a `within` that finds ten takes about 130 ns. [bench/README.md](bench/README.md) has more times.

A radius query goes through the tiles in the square around its circle, and a rectangle through those that it touches. `nearest` goes outward, and stops soon after its last item, so a generous radius costs nothing. Each of them goes through all the stored tiles instead if those are fewer. A rectangle checks every item of a tile that it touches, so a crowd in the next cell can add to its work.

**One call can take far longer than the average.** The grid reorganises itself as it fills and empties, and every few frames while its items move, and a single call does all of that work. If you have a deadline, allow for a pause that grows with the number of items. These times are from bench/slowest.stet, for a flock in cells of 1,000 that's inserted, drifts for 50 frames by up to a fifth of a cell along each axis, and is removed.

| Flock | Items | To a cell | Average `move` | Slowest `move` | Slowest `insert` | Slowest `remove` |
|-|-:|-:|-:|-:|-:|-:|
| Sparse | 10,000 | 0.01 | 27 ns | 0.3 ms | 0.1 ms | 0.2 ms |
| Sparse | 100,000 | 0.01 | 51 ns | 5 ms | 4 ms | 4 ms |
| Sparse | 1,000,000 | 0.01 | 95 ns | 90 ms | 53 ms | 57 ms |
| Middling | 10,000 | 3 | 24 ns | 0.08 ms | 0.06 ms | 0.05 ms |
| Middling | 100,000 | 3 | 43 ns | 1.3 ms | 0.9 ms | 0.5 ms |
| Middling | 1,000,000 | 3 | 120 ns | 47 ms | 21 ms | 20 ms |

Each is the median of three runs, and none is a limit: a second try on the same machine gave up to three times as much. So run the benchmark on your own machine, which takes about two minutes.

## Claims of your own
Your own claims about a grid can rely on the claims of its calls, and use the same terms, such as `is_near`. You'll find both in src/grid.stet. Your program then proves the ones that it needs, which takes about a minute the first time.

To rule out a panic in your own code that uses a grid, write `claim never panics` on that function. If it calls `insert`, check `size() < max_size` first, or the claim can't be proved. `must not panic` refuses the grid's calls, since it doesn't take their claims into account.

## Changing it
Start with spatialgrid.stet, which is all that a user can import, and src/grid.stet, which has the calls and their claims. The rest of the working code is in src/, where each file begins by saying what it's for.

| To change | Look in |
|-|-|
| A query | circle.stet, nearest.stet and rectangle.stet are the three searches. The first uses window.stet and sieve.stet to test many items at once, and the second keeps its best in shortlist.stet. |
| How items are stored | points.stet arranges them by position, with the help of tile.stet, tiles.stet, directory.stet, arena.stet and items.stet. roster.stet finds one by its key. |
| The geometry | axis.stet and plane.stet measure distances. layout.stet turns a position into a tile, and inland.stet does that faster for the usual positions. |

A working file keeps its claims, and the terms that they use. Its lemmas are in src/proofs/, which no build includes.

| To find | Look in |
|-|-|
| The lemmas of src/x.stet | They're in src/proofs/x.stet. The circle's search has more in fast_paths.stet, and shares scene.stet with the nearest's. The laws about what a grid stores are in src/proofs/grid.stet. |
| Why a change keeps a grid valid | The proofs work from a model that a build drops: each tile lists its `members`, and `Items.model` says where each key is. `Points.is_valid` ties those to what's really stored, and indexing.stet and counting.stet show that each change keeps it. |
| The laws about several calls | They're in proved.stet, at the top of the project. |

Each kind of test has its own place.

| A test of | Goes in |
|-|-|
| Making a grid and changing its items | spatialgrid.tests |
| A query, as a user calls it | tests/ has a file of examples for each query, and helpers.tests for what they share. model.tests compares every call with the model. |
| The inside of src/x.stet | src/x.tests. Likewise, proved.tests runs the laws in proved.stet. |
| Work or memory | The load goes in tests/costs.tests, and its limit in test/costs.py. |
| Anything else that has to run `stet` or a built program | A script in test/, or in slow/ if it takes minutes. |

Run `stet test --fix` as you work. Before a change lands, `stet prove --thorough` and `stet test --thorough --scripts` have to pass, and what the first saves in proofs/found/ has to be committed. Proving takes about ten minutes from nothing, so until then name the function that you're working on, as in `stet prove Grid.move`. After changing a claim or a lemma, run slow/user_claims.sh too, since a proof that passes here can still fail in a user's program.
