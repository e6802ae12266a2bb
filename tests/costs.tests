// Loads whose work and memory test/costs.py measures. It calls them with their arguments' labels,
// so a parameter's name is used there too.
import random
import spatialgrid { Grid, Length, Neighbour, Point }

// More than any of these loads needs.
const ballast_size = 32 << 20

// Only a run's peak can be measured. Once the ballast is there, that's it and what the grid holds.
fn weigh(grid: Grid<Int>) -> Int {
  ballast = List.filled(ballast_size, u8(1))
  ballast[grid.size()] + grid.within(Point { x: 0, y: 0 }, 0).size
}

// Fills a grid, moves its items out of turn, and removes all but some.
fn drain(cell_size: Length, spacing: Int, count: Size, kept: Size) -> Int {
  var grid = Grid<Int>.new(cell_size), rng = random.new(1), keys = List.filled_by(count, key => key)
  for key in keys {
    grid.insert(key, Point { x: key % 100 * spacing, y: key / 100 * spacing })
  }

  rng.shuffle(edit keys)
  for key in keys {
    grid.move(key, Point { x: key / 100 * spacing, y: key % 100 * spacing })
  }

  for key in kept..count { grid.remove(key) }
  keys = []
  weigh(grid)
}

// Sends a few items on a long way, through tiles that none of them comes back to.
fn roam(count: Size, steps: Size) -> Int {
  var grid = Grid<Int>.new(cell_size: 10)
  for key in 0..count { grid.insert(key, Point { x: 0, y: key << 30 }) }
  for step in 1..=steps {
    for key in 0..count { grid.move(key, Point { x: step * 100, y: key << 30 }) }
  }

  weigh(grid)
}

// The axis that a lattice's rows run along.
type Heading = x | y

fn Heading.point(self, along: Int, across: Int) -> Point {
  if self is :x { Point { x: along, y: across } } else { Point { x: across, y: along } }
}

// Items in even rows, which start from (corner, corner). By default there's one in each cell.
data Lattice {
  columns: Size,
  rows: Size,
  heading: Heading = :x,
  cell_size: Length = 1000,
  spacing: Int = 1000,
  corner: Int = 0,
  wrap_x: Length? = none,
  wrap_y: Length? = none,
}

fn Lattice.square(side: Size, period: Length? = none) -> Lattice {
  Lattice { columns: side, rows: side, wrap_x: period, wrap_y: period }
}

fn Lattice.key(self, column: Int, row: Int) -> Int { row * @columns + column }

fn Lattice.grid(self) -> Grid<Int> {
  var grid = Grid<Int>.new(@cell_size, @wrap_x, @wrap_y)
  for row in 0..@rows {
    for column in 0..@columns {
      position = @heading.point(@corner + column * @spacing, @corner + row * @spacing)
      grid.insert(@key(column, row), position)
    }
  }

  grid
}

// Puts an item in each cell of a square that starts at (corner, corner), and queries that corner.
fn within_at_corner(
  cell_size: Length,
  wraps: Bool,
  corner: Int,
  radius: Int,
  side: Size,
  times: Size,
) -> Int {
  period: Length? = if wraps { side * cell_size } else { none }
  square = Lattice.square(side, period)
  grid = Lattice { ..square, cell_size, spacing: cell_size, corner }.grid()
  var found = 0
  for _ in 0..times {
    found += grid.within(Point { x: corner, y: corner }, radius).size
  }

  found
}

// Moves a crowd from one spot to another and back, `distance` away.
fn shuttle(distance: Int, count: Size, times: Size) -> Int {
  var grid = Grid<Int>.new(cell_size: 10)
  for key in 0..count { grid.insert(key, Point { x: 0, y: 0 }) }
  for turn in 0..times {
    grid.move(turn % count, Point { x: (1 - turn / count % 2) * distance, y: 0 })
  }

  grid.occupied_cells()
}

// Lines items up with a tile each, `spacing` apart.
fn line_of(spacing: Int, count: Size) -> Grid<Int> {
  var grid = Grid<Int>.new(cell_size: 1)
  for key in 0..count { grid.insert(key, Point { x: key * spacing, y: 0 }) }
  grid
}

// Moves the last of a line to its front, again and again, so that each move opens a new tile.
fn leapfrog(spacing: Int, count: Size, times: Size) -> Int {
  var grid = line_of(spacing, count)
  for turn in 0..times {
    grid.move(turn % count, Point { x: (count + turn) * spacing, y: 0 })
  }

  grid.occupied_cells()
}

// Sends some scouts out to tiles of their own, and calls them back to the first item. That leaves
// their tiles vacant. They go in no fixed order, so their keys have to be looked up.
fn scout(spacing: Int, count: Size, times: Size) -> Int {
  var grid = line_of(spacing, count), rng = random.new(1), scouts = List.filled_by(20, i => i + 1)
  for turn in 0..times {
    if turn % scouts.size == 0 { rng.shuffle(edit scouts) }
    is_away = turn / scouts.size % 2 == 0
    grid.move(scouts[turn % scouts.size], Point { x: 0, y: if is_away { 2 * turn + 2 } else { 0 } })
  }

  grid.occupied_cells()
}

// Fills a new grid and empties it again, until it has made `times` calls.
fn refill(spacing: Int, count: Size, times: Size) -> Int {
  var left = 0
  for _ in 0..times / (2 * count) {
    var grid = line_of(spacing, count)
    for key in 0..count { grid.remove(key) }
    left += grid.size()
  }

  left
}

// Where a key is in a flock that has 1,000 to a row, half a cell apart.
fn perch(cell_size: Length, key: Int) -> Point {
  Point { x: key % 1000 * (cell_size / 2), y: key / 1000 * (cell_size / 2) }
}

fn flock_of(cell_size: Length, count: Size) -> Grid<Int> {
  var grid = Grid<Int>.new(cell_size)
  for key in 0..count { grid.insert(key, perch(cell_size, key)) }
  grid
}

// Spawns a flock, moves its first `moved` items on the spot from last to first, and then removes
// its first `removed`.
fn despawn(cell_size: Length, count: Size, moved: Size, removed: Size) -> Int {
  var grid = flock_of(cell_size, count)
  for key in reverse 0..moved { grid.move(key, perch(cell_size, key)) }
  for key in 0..removed { expect grid.remove(key) == perch(cell_size, key) }
  expect grid.size() == count - removed
  expect (grid.occupied_cells() == 0) == (removed == count)
  grid.size()
}

// Despawns all of a large flock but the end of its last row.
fn despawn_all_but_ten() -> Int {
  var grid = flock_of(1_000_000, 200_000)
  for key in 0..199_990 { grid.remove(key) }
  expect grid.size() == 10 and grid.occupied_cells() == 5
  found = grid.within(Point { x: 499_500_000, y: 99_500_000 }, 1_000_000)
  expect found.sorted() == [199_997, 199_998, 199_999]
  weigh(grid)
}

// Searches from one spot again and again, and expects `due` items each time.
fn repeat_nearest(
  grid: Grid<Int>,
  center: Point,
  count: Int,
  radius: Int,
  due: Size,
  times: Size,
) -> Int {
  for _ in 0..times { expect grid.nearest(center, count, radius).size == due }
  grid.size()
}

// Searches from an item that's well inside a lattice, for a count that ends a tie and one that
// starts the next.
fn nearest_in_lattice(side: Size, times: Size) -> Int {
  lattice = Lattice.square(side)
  grid = lattice.grid()
  middle = lattice.key(50, 50)
  sides = [middle - side, middle - 1, middle + 1, middle + side]
  corners = [middle - side - 1, middle - side + 1, middle + side - 1, middle + side + 1]
  for _ in 0..times {
    for count in [5, 6] {
      keys = grid.nearest(Point { x: 50_000, y: 50_000 }, count).map(neighbour => neighbour.key)
      expect keys[0] == middle and keys[1..5].sorted() == sides
      expect keys[5..].sorted() == corners[..if count == 5 { 0 } else { 4 }]
    }
  }

  grid.size()
}

// Searches for the edge of a lattice, from `distance` away.
fn nearest_from_afar(distance: Int, times: Size) -> Int {
  grid = Lattice.square(100).grid()
  repeat_nearest(grid, Point { x: -distance, y: 50_000 }, 1, Int.max_value(), 1, times)
}

// Searches from `offset` short of a flock whose first item is at zero, and is the nearest. It goes
// on until the searches have had `items` to look through in all, so the work is counted for each
// item.
fn nearest_in_sparse_flock(
  wrap_x: Length?,
  wrap_y: Length?,
  spacing: Int,
  offset: Point,
  columns: Size,
  rows: Size,
  items: Size,
) -> Int {
  grid = Lattice { columns, rows, spacing, wrap_x, wrap_y }.grid()
  for _ in 0..items / grid.size() {
    found = grid.nearest(Point { x: -offset.x, y: -offset.y }, 1)
    expect found == [Neighbour<Int> { key: 0, offset }]
  }

  grid.size()
}

// Searches from the first item of a lattice.
fn nearest_to_corner(
  side: Size,
  period: Length?,
  count: Int,
  radius: Int,
  due: Size,
  times: Size,
) -> Int {
  repeat_nearest(
    Lattice.square(side, period).grid(),
    Point { x: 0, y: 0 },
    count,
    radius,
    due,
    times,
  )
}

// Searches a grid that has one item at (500, 0), and a crowd on one spot that's farther off.
fn nearest_before_crowd(crowd: Size, count: Int, due: Size, times: Size) -> Int {
  var grid = Grid<Int>.new(cell_size: 10)
  grid.insert(-1, Point { x: 500, y: 0 })
  for key in 0..crowd { grid.insert(key, Point { x: 600, y: 0 }) }
  repeat_nearest(grid, Point { x: 0, y: 0 }, count, Int.max_value(), due, times)
}

// Searches into a crowd that all tie, until it has listed that many `items`.
fn nearest_with_ties(crowd: Size, items: Size) -> Int {
  nearest_before_crowd(crowd, 2, crowd + 1, items / crowd)
}

// Asks for one lane of a lattice whose lanes each have 1,000 items. The corner is `along` the lanes
// and `across` them.
fn rectangle_along_aisle(
  heading: Heading,
  wraps: Bool,
  along: Int,
  across: Int,
  lanes: Size,
  times: Size,
) -> Int {
  var lattice = Lattice { columns: 1000, rows: lanes, heading }
  if wraps {
    world = heading.point(1_000_000, 1000 * lanes)
    lattice = Lattice { ..lattice, wrap_x: world.x, wrap_y: world.y }
  }

  grid = lattice.grid()

  // Only the first answer is checked, so that the work of checking can't hide that of the others.
  (corner, size) = (heading.point(along, across), heading.point(999_000, 500))
  found = grid.within_rectangle(corner, size.x, size.y).sorted_by(item => item.key)
  expect found.size == 1000
  lane = across.ceil_div(1000)
  for i, item in found {
    offset = heading.point((1000 * i - along).floor_mod(1_000_000), 1000 * lane - across)
    expect item.key == lattice.key(i, lane) and item.offset == offset
  }

  repeat_rectangle(grid, corner, size.x, size.y, 1000, times)
}

// Asks for one rectangle again and again, and expects `due` items each time.
fn repeat_rectangle(
  grid: Grid<Int>,
  corner: Point,
  width: Int,
  height: Int,
  due: Size,
  times: Size,
) -> Int {
  for _ in 0..times {
    expect grid.within_rectangle(corner, width, height).size == due
  }

  grid.size()
}

// Asks for a square that lies across both edges of a full world.
fn rectangle_across_edges(side: Size, times: Size) -> Int {
  grid = Lattice.square(side, period: side * 1000).grid()
  repeat_rectangle(grid, Point { x: -2000, y: -2000 }, 4000, 4000, 25, times)
}

// Asks for a square that has all of a small lattice.
fn rectangle_over_all(period: Length?, length: Int, times: Size) -> Int {
  repeat_rectangle(
    Lattice.square(12, period).grid(),
    Point { x: 0, y: 0 },
    length,
    length,
    144,
    times,
  )
}
