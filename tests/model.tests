// Compares the grid with a plain model, which checks every item's distance in big integers.
import big { Integer }
import random
import spatialgrid { Grid, Length, Point }

data World { cell_size: Length, wrap_x: Length?, wrap_y: Length? }

// The model keeps positions as they were given, and moves an item by removing and reinserting it.
data Model { world: World, positions: Map<u8, Point> = Map() }

fn gap(a: Int, b: Int, period: Length?) -> i128 {
  direct = i128(a) - b
  lap = period else return direct.abs()
  min(direct.floor_mod(lap), (-direct).floor_mod(lap))
}

fn is_shortest_step(step: Int, from: Int, to: Int, period: Length?) -> Bool {
  missed_by = i128(from) + step - to
  arrives = if period is some(lap) { missed_by.floor_mod(lap) == 0 } else { missed_by == 0 }

  // Halfway round, both ways are equally short, and the step mustn't cross the edge.
  direct = i128(wrapped(to, period)) - wrapped(from, period)
  shortest = gap(from, to, period)
  arrives and i128(step).abs() == shortest and (direct.abs() > shortest or step == direct)
}

fn squared(n: i128) -> Integer {
  wide = big.Nat.from_u64(u64(n)).to_integer()
  wide.mul(wide)
}

fn Model.within(self, center: Point, radius: Int) -> List<u8> {
  if radius < 0 { return [] }
  near = @positions.filter((_, position) => {
    across = squared(gap(position.x, center.x, @world.wrap_x))
    down = squared(gap(position.y, center.y, @world.wrap_y))
    across.add(down).compare(squared(radius)) <= 0
  })

  near.keys().sorted()
}

fn wrapped(coordinate: Int, period: Length?) -> Int {
  if period is some(lap) { coordinate.floor_mod(lap) } else { coordinate }
}

fn Model.position(self, key: u8) -> Point? {
  given = try @positions.get(key)
  Point { x: wrapped(given.x, @world.wrap_x), y: wrapped(given.y, @world.wrap_y) }
}

fn Model.occupied_cells(self) -> Size {
  positions = @positions.keys().filter_map(key => @position(key))
  size = @world.cell_size
  Set.of(positions.map(point => (point.x.floor_div(size), point.y.floor_div(size)))).size
}

data Stop {}

// Fails one of a query's visits, which has to be its last.
fn check_stopping(grid: Grid<u8>, center: Point, radius: Int, last: Int) {
  var visits = 0
  expect grid.each_within(center, radius, (_, _) => {
    visits += 1
    if visits == last { fail Stop {} }
  }) fails Stop {}

  expect visits == last
}

// What's asked of `nearest`. Its test turns down a key if `refused` has the bit `key % 8`.
data Search { center: Point, count: Int, radius: Int, refused: u8 }

fn Search.accepts(self, key: u8) -> Bool { (@refused >> (key % 8)) & 1 == 0 }

fn Model.squared_distance(self, key: u8, center: Point) -> Integer {
  across = squared(gap(@positions[key].x, center.x, @world.wrap_x))
  across.add(squared(gap(@positions[key].y, center.y, @world.wrap_y)))
}

// A candidate is returned just when fewer than `count` candidates are strictly nearer.
fn Model.nearest(self, search: Search, in_range: [u8]) -> List<u8> {
  candidates = in_range.filter(key => search.accepts(key))
  distances = candidates.map(key => @squared_distance(key, search.center))
  candidates.filter(key => {
    distance = @squared_distance(key, search.center)
    distances.count(other => other.compare(distance) < 0) < search.count
  })
}

fn check_nearest(grid: Grid<u8>, model: Model, search: Search) {
  center = search.center
  var asked = List<u8>()
  found = grid.nearest(center, search.count, search.radius, key => {
    asked.push(key)
    search.accepts(key)
  })

  in_range = model.within(center, search.radius)
  expect found.map(neighbour => neighbour.key).sorted() == model.nearest(search, in_range)
  expect Set.of(asked).size == asked.size and asked.all(key => in_range.has(key))

  distances = found.map(neighbour => model.squared_distance(neighbour.key, center))
  for i, neighbour in found {
    position = model.positions[neighbour.key]
    expect i == 0 or distances[i - 1].compare(distances[i]) <= 0
    expect is_shortest_step(neighbour.offset.x, center.x, position.x, model.world.wrap_x)
    expect is_shortest_step(neighbour.offset.y, center.y, position.y, model.world.wrap_y)
  }
}

data Rectangle { corner: Point, width: Int, height: Int }

// Returns the lowest offset from 0 to `length` that leads from a side's start to a coordinate.
fn offset_along(start: Int, length: Int, coordinate: Int, period: Length?) -> Int? {
  direct = i128(coordinate) - start
  offset = if period is some(lap) { direct.floor_mod(lap) } else { direct }
  if 0 <= offset <= length { Int(offset) } else { none }
}

fn check_rectangle(grid: Grid<u8>, model: Model, rectangle: Rectangle) {
  Rectangle { corner, width, height } = rectangle
  expected = model.positions.filter_map((key, position) => {
    x = try offset_along(corner.x, width, position.x, model.world.wrap_x)
    y = try offset_along(corner.y, height, position.y, model.world.wrap_y)
    (key, x, y)
  })

  found = grid.within_rectangle(corner, width, height)
  expect found.map(item => (item.key, item.offset.x, item.offset.y)).sorted() == expected.sorted()
}

type Step =
  | insert(u8, Point)
  | move(u8, Point)
  | remove(u8)
  | query(Point, Int)
  | nearest(Search)
  | rectangle(Rectangle)

// Returns a rectangle with two points at opposite corners, give or take one on each side.
fn rectangle_between(a: Point, b: Point, edit rng: random.Rng) -> Rectangle {
  low = Point { x: min(a.x, b.x), y: min(a.y, b.y) }
  corner = shifted(low, rng.between(-1, 1), rng.between(-1, 1))
  far = shifted(Point { x: max(a.x, b.x), y: max(a.y, b.y) }, -rng.below(2), -rng.below(2))
  Rectangle {
    corner,
    width: far.x.saturating_sub(corner.x),
    height: far.y.saturating_sub(corner.y),
  }
}

// Follows some of the inserts and moves with a rectangle from that item to the one before. Some are
// shifted by their own size, which takes them over the edge of a world that wraps.
fn with_rectangles(steps: [Step], edit rng: random.Rng) -> List<Step> {
  var all = List<Step>(), previous = Point { x: 0, y: 0 }
  for step in steps {
    all.push(step)
    point = match step {
      :insert(_, position) | :move(_, position) => position
      else => continue
    }

    if rng.chance(0.3) {
      var rectangle = rectangle_between(previous, point, edit rng)
      x = rectangle.width * rng.below(2)
      rectangle.corner = shifted(rectangle.corner, x, rectangle.height * rng.below(2))
      all.push(:rectangle(rectangle))
    }

    previous = point
  }

  all
}

// Follows each radius query with a search for the nearest, from the same spot. Half of those have
// its radius too.
fn with_nearest(steps: [Step], edit rng: random.Rng) -> List<Step> {
  var all = List<Step>()
  for step in steps {
    all.push(step)
    :query(center, radius) = step else continue
    all.push(:nearest(Search {
      center,
      count: [1, 2, 3, 8, 30, Int.max_value()][rng.below(6)],
      radius: if rng.chance(0.5) { radius } else { Int.max_value() },
      refused: if rng.chance(0.5) { u8(rng.below(256)) } else { 0 },
    }))
  }

  all
}

// Adds the other two kinds of query to some steps that have only radius queries.
fn with_all_queries(steps: [Step], edit rng: random.Rng) -> List<Step> {
  with_rectangles(with_nearest(steps, edit rng), edit rng)
}

fn compare(world: World, steps: [Step]) {
  var grid = Grid<u8>.new(world.cell_size, world.wrap_x, world.wrap_y), model = Model { world }
  for step in steps {
    match step {
      :insert(key, position) => if model.positions.has(key) {
        expect grid.insert(key, position) fails :already_present
      } else {
        grid.insert(key, position)
        model.positions[key] = position
      }
      :move(key, position) => if model.positions.swap_remove(key) is none {
        expect grid.move(key, position) fails :missing
      } else {
        grid.move(key, position)
        model.positions[key] = position
      }
      :remove(key) => {
        expect grid.remove(key) == model.position(key)
        model.positions.swap_remove(key)
      }
      :query(center, radius) => {
        expected = model.within(center, radius)
        found = grid.within(center, radius)
        expect found.sorted() == expected

        var visited = List<u8>()
        grid.each_within(center, radius, (key, offset) => {
          visited.push(key)
          expect is_shortest_step(offset.x, center.x, model.positions[key].x, world.wrap_x)
          expect is_shortest_step(offset.y, center.y, model.positions[key].y, world.wrap_y)
        })

        expect visited == found
        if not found.is_empty() { check_stopping(grid, center, radius, found.size / 2 + 1) }
      }
      :nearest(search) => check_nearest(grid, model, search)
      :rectangle(rectangle) => check_rectangle(grid, model, rectangle)
    }

    expect grid.size() == model.positions.size and grid.occupied_cells() == model.occupied_cells()
  }

  for key, _ in model.positions { expect grid.position(key) == model.position(key) }
}

// Generated numbers lean toward the ends of Int, so this is the test for overflow.
test "the grid agrees with the model on any numbers" (world: World, steps: List<Step>) {
  compare(world, steps)
}

// A grid with only a few items measures them all, so it takes more to search the tiles.
test "the grid agrees with the model on any numbers, with more than a few items" (
  world: World,
  xs: [Int; 5],
  ys: [Int; 4],
  radius: Int,
  steps: List<Step>,
) {
  points = List.filled_by(20, i => Point { x: xs[i % 5], y: ys[i % 4] })
  inserts: List<Step> = List.filled_by(20, i => Step.insert(u8(100 + i), points[i]))
  queries: List<Step> = List.filled_by(4, i => Step.query(points[i], radius >> (16 * i)))
  var rng = random.new(radius)
  compare(world, with_all_queries(inserts + queries + steps, edit rng))
}

// Here items share cells and sit on boundaries, and small queries look their cells up.
test "the grid agrees with the model in busy little worlds" {
  var rng = random.new(each(0..60))
  wrap_x: Length? = if rng.chance(0.6) { 1 + rng.below(30) } else { none }
  wrap_y: Length? = if rng.chance(0.6) { 1 + rng.below(30) } else { none }
  steps = List.filled_by(300, _ => random_step(edit rng))
  compare(World { cell_size: 1 + rng.below(9), wrap_x, wrap_y }, with_all_queries(steps, edit rng))
}

fn random_step(edit rng: random.Rng) -> Step {
  key = u8(rng.below(60))
  point = Point { x: rng.below(31) - 15, y: rng.below(31) - 15 }
  match rng.below(10) {
    0..=2 => :insert(key, point)
    3..=5 => :move(key, point)
    6 => :remove(key)
    7 => :query(point, rng.below(40))
    else => :query(point, rng.below(8))
  }
}

const cell_sizes = [1, 7, 1000, 8192, 8193, 1_000_000, 1 << 40, (1 << 57) + 1]

// A stretch of an axis, some cells long, where a scene takes place.
data Stretch { start: Int, length: Length, period: Length? }

// Returns a whole axis that wraps, or a stretch that's around zero, at either end of Int, or where
// the fast paths give out.
fn random_stretch(cell_size: Length, edit rng: random.Rng) -> Stretch {
  length = cell_size * rng.between(2, 14) + rng.below(cell_size)
  far = cell_size.checked_mul([1 << 31, -(1 << 31), 1 << 32][rng.below(3)]) else 0
  match rng.below(7) {
    0 => Stretch { start: Int.min_value(), length, period: none }
    1 => Stretch { start: Int.max_value() - length, length, period: none }
    2 => Stretch { start: -length / 2, length, period: none }
    3 => Stretch { start: far - length / 2, length, period: none }
    else => Stretch { start: 0, length, period: length }
  }
}

// Half of the coordinates are on the edge of a cell, or just before it.
fn Stretch.random_coordinate(self, cell_size: Length, edit rng: random.Rng) -> Int {
  anywhere = @start + rng.between(0, @length)
  if rng.chance(0.5) { return anywhere }
  anywhere.saturating_sub(anywhere.floor_mod(cell_size) + rng.below(2))
}

fn shifted(point: Point, x: Int, y: Int) -> Point {
  Point { x: point.x.saturating_add(x), y: point.y.saturating_add(y) }
}

// Items drift in a fixed order, as in a simulation, and now and then jump or are replaced. Each
// query's circle goes exactly through an item, or misses it by one.
test "the grid agrees with the model at every scale" {
  set_time_limit(120s)
  cell_size: Length = each(cell_sizes)
  var rng = random.stream(cell_size, each(0..10)), steps = List<Step>()
  xs = random_stretch(cell_size, edit rng)
  ys = random_stretch(cell_size, edit rng)
  var points = List<Point>()
  for round in 0..4 {
    for key in 0..70 {
      anywhere = Point {
        x: xs.random_coordinate(cell_size, edit rng),
        y: ys.random_coordinate(cell_size, edit rng),
      }

      if round == 0 {
        points.push(anywhere)
        steps.push(:insert(u8(key), anywhere))
      } else if rng.chance(0.1) {
        points[key] = anywhere
        steps.extend([:remove(u8(key)), :insert(u8(key), anywhere)])
      } else {
        speed = cell_size / 4 + 1
        drifted = shifted(points[key], rng.between(-speed, speed), rng.between(-speed, speed))
        points[key] = if rng.chance(0.1) { anywhere } else { drifted }
        steps.push(:move(u8(key), points[key]))
      }

      if rng.chance(0.3) {
        steps.push(random_query_through(points[key], cell_size, edit rng))
      }
    }
  }

  compare(
    World { cell_size, wrap_x: xs.period, wrap_y: ys.period },
    with_all_queries(steps, edit rng),
  )
}

fn random_query_through(point: Point, cell_size: Length, edit rng: random.Rng) -> Step {
  // Most radii are up to a cell, and the rest up to 5 or 50 cells.
  cells = [1, 1, 1, 1, 5, 50][rng.below(6)]
  unit = (cell_size * cells / 5) >> rng.below(2)
  (x, y) = [(3, 4), (-4, 3), (-3, -4), (5, 0), (-5, 0), (0, 5), (0, -5)][rng.below(7)]
  :query(shifted(point, x * unit, y * unit), 5 * unit - rng.below(2))
}

test "the grid agrees with the model as a crowd gathers and leaves" {
  cell_size: Length = each(100, 1_000_000)
  var rng = random.new(each(0..3)), steps = List<Step>()
  for key in 0..256 {
    spot = Point { x: rng.below(3 * cell_size), y: rng.below(3 * cell_size) }
    steps.push(:insert(u8(key), spot))
    if key % 8 == 7 { steps.push(:query(spot, cell_size)) }
  }

  for key in 0..256 {
    steps.push(:remove(u8(key * 77 % 256)))
    if key % 8 == 7 {
      steps.push(:query(Point { x: 2 * cell_size, y: 2 * cell_size }, cell_size))
    }
  }

  compare(
    World { cell_size, wrap_x: none, wrap_y: 20 * cell_size },
    with_all_queries(steps, edit rng),
  )
}
