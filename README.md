# spatialgrid
Tracks points that move in a plane, and finds those within a radius of any spot: each bird's neighbours in a flock, or the robots that are getting too close. Either axis may wrap around.

Add it to your project with `stet add DIR me/spatialgrid`, where DIR is this folder.

```stet
import me/spatialgrid { Grid, Point }

fn main() {
  // x runs from 0 to 99 and then starts again. y doesn't wrap.
  var birds = Grid<Text>.new(cell_size: 10, wrap_x: 100)
  birds.insert("wren", Point { x: 50, y: 24 })
  birds.insert("robin", Point { x: 30, y: 20 })
  birds.move("wren", Point { x: 98, y: 24 })

  here = Point { x: 1, y: 20 }
  for name in birds.within(here, 5) { Console.print(name) }  // wren

  birds.each_within(here, 5, (name, offset) => {
    Console.print("{name} is {offset.x}, {offset.y} away")  // wren is -3, 4 away
  })
}
```

demo/main.stet is a longer example, with warehouse robots.

| Call | What it does |
|-|-|
| `Grid<K>.new(cell_size, wrap_x, wrap_y)` | Makes an empty grid. K is any key that a Map could own and copy. Leave out a `wrap_` for an axis that doesn't wrap. |
| `insert(key, at)` | Adds an item, or fails with `:already_present`. |
| `move(key, to)` | Moves an item, or fails with `:missing`. |
| `remove(key)` | Removes an item, and returns where it was, or none. |
| `within(center, radius)` | Returns the key of each item that's at most `radius` away, once, in no particular order. |
| `each_within(center, radius, visit)` | Calls `visit(key, offset)` for the same items, where `offset` is the shortest step from `center` to the item. It stops if `visit` fails. |
| `position(key)`, `has(key)` | Look an item up. |
| `size()`, `occupied_cells()` | Count the items, and the cells that hold any. |
| `wrap(point)` | Brings a point inside the world. The other calls do this for you, so `position` returns a wrapped point. |

**Coordinates are Ints,** so that no answer depends on rounding, and any Int will do. If you simulate in floats, choose a unit that's fine enough, such as a millimetre, and round to it. The cell size and the `wrap_` lengths have to be at least 1: check one that comes from outside with `Length.of(n)`.

## Speed
The cell size never changes what's found, but it matters for speed. Start with your usual radius. Inserting, moving and removing take expected amortised constant time, though a single call may reorganise the whole grid. Items are kept in tiles of two by two cells. A query goes through the tiles in the square around its circle, or through all the stored ones if those are fewer, so even the largest radius costs no more than a look at every item. Memory is in proportion to the items, however far apart they are, and is given back as they leave.

The grid is fastest when:
- the radius is no more than the cell size,
- the cell size is no more than 8,192, so choose a unit no finer than you need, and
- items are moved in the same order in each frame, which saves hashing their keys.

These times are from bench/main.stet (`stet build bench/main.stet`), with Int keys in a world that wraps, and a radius of one cell.

| Items | Cell size | To a cell | A query finds | `move` | `within` |
|-:|-:|-:|-:|-:|-:|
| 10,000 | 1,000 | 0.1 | 1 | 30 ns | 45 ns |
| 10,000 | 1,000 | 3 | 10 | 30 ns | 130 ns |
| 10,000 | 1,000 | 30 | 95 | 30 ns | 560 ns |
| 10,000 | 1,000,000 | 3 | 10 | 40 ns | 290 ns |
| 1,000,000 | 1,000 | 3 | 10 | 320 ns | 510 ns |

These are two whole programs, counting their own time and memory as well as the grid's.

| Program | Its load | Time | Peak memory |
|-|-|-:|-:|
| bench/flock.stet | 100,000 birds each visit 10 to 40 neighbours and move, for 100 frames | 2.3 s | 10 MB |
| bench/warehouse.stet | 5,000 named robots each move and list those nearby, for 5,000 ticks | 2.2 s | 2.2 MB |

## What's proved
For every cell size, world size and position, and with Int keys:
- A new grid is empty, and wraps as it was asked to.
- `wrap` returns the same spot, inside the world.
- On an axis that wraps, the distance that queries are tested against is the shortest way round.
- When `move` guesses which item is next, it never picks one with another key.

The exact distance test, the offset and the choice of cells and tiles to search are proved too (src/axis.stet and src/plane.stet), but most queries take a faster path that doesn't use them. So no query's answer is proved.

## What's only tested
The first six are `tested claim`s, in spatialgrid.stet and proved.stet. They were proved before the grid was tuned, and haven't been proved again.
- `within` returns exactly the items whose distance is at most the radius, and none of them twice.
- `insert`, `move` and `remove` change their own item as asked, and leave every other where it was. A call that fails changes nothing.
- After a move, queries find the same items as after removing the item and inserting it again.
- `each_within` visits the keys that `within` returns.
- Only a tile that holds an item has a place in the hash table.
- `insert`, `move`, `remove` and `within` never panic, short of running out of memory.
- The offsets that `each_within` gives, and `occupied_cells`. They're compared with a model that checks every item, as all the other answers are (tests/model.tests).
- That `each_within` stops when a visit fails, and that a huge query finishes.
- When spare memory is given back.
- The two programs above print what they did before the tuning (test/loads.sh).

How long a call takes is only measured, by the benchmarks.
