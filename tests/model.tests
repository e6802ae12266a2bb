// Compares the grid with a plain model, which checks every item's distance in big integers.
import big { Integer }
import random
import spatialgrid { Grid, Length, Point }

data World { cell_size: Length, wrap_x: Length?, wrap_y: Length? }

// The model keeps positions as they were given, and moves an item by removing and reinserting it.
data Model { world: World, positions: Map<u8, Point> = Map() }

fn gap(a: Int, b: Int, period: Length?) -> i128 {
  direct = i128(a) - b
  lap = period else return direct.abs()
  min(direct.floor_mod(lap), (-direct).floor_mod(lap))
}

fn is_shortest_step(step: Int, from: Int, to: Int, period: Length?) -> Bool {
  missed_by = i128(from) + step - to
  arrives = if period is some(lap) { missed_by.floor_mod(lap) == 0 } else { missed_by == 0 }
  arrives and i128(step).abs() == gap(from, to, period)
}

fn squared(n: i128) -> Integer {
  wide = big.Nat.from_u64(u64(n)).to_integer()
  wide.mul(wide)
}

fn Model.within(self, center: Point, radius: Int) -> List<u8> {
  if radius < 0 { return [] }
  near = @positions.filter((_, position) => {
    across = squared(gap(position.x, center.x, @world.wrap_x))
    down = squared(gap(position.y, center.y, @world.wrap_y))
    across.add(down).compare(squared(radius)) <= 0
  })

  near.keys().sorted()
}

fn wrapped(coordinate: Int, period: Length?) -> Int {
  if period is some(lap) { coordinate.floor_mod(lap) } else { coordinate }
}

fn Model.position(self, key: u8) -> Point? {
  given = try @positions.get(key)
  Point { x: wrapped(given.x, @world.wrap_x), y: wrapped(given.y, @world.wrap_y) }
}

fn Model.occupied_cells(self) -> Size {
  positions = @positions.keys().filter_map(key => @position(key))
  size = @world.cell_size
  Set.of(positions.map(point => (point.x.floor_div(size), point.y.floor_div(size)))).size
}

type Step = insert(u8, Point) | move(u8, Point) | remove(u8) | query(Point, Int)

fn compare(world: World, steps: [Step]) {
  var grid = Grid<u8>.new(world.cell_size, world.wrap_x, world.wrap_y), model = Model { world }
  for step in steps {
    match step {
      :insert(key, position) => if model.positions.has(key) {
        expect grid.insert(key, position) fails :already_present
      } else {
        grid.insert(key, position)
        model.positions[key] = position
      }
      :move(key, position) => if model.positions.swap_remove(key) is none {
        expect grid.move(key, position) fails :missing
      } else {
        grid.move(key, position)
        model.positions[key] = position
      }
      :remove(key) => {
        expect grid.remove(key) == model.position(key)
        model.positions.swap_remove(key)
      }
      :query(center, radius) => {
        expected = model.within(center, radius)
        expect grid.within(center, radius).sorted() == expected

        var visited = List<u8>()
        grid.each_within(center, radius, (key, offset) => {
          visited.push(key)
          expect is_shortest_step(offset.x, center.x, model.positions[key].x, world.wrap_x)
          expect is_shortest_step(offset.y, center.y, model.positions[key].y, world.wrap_y)
        })

        expect visited.sorted() == expected
      }
    }

    expect grid.size() == model.positions.size and grid.occupied_cells() == model.occupied_cells()
  }

  for key, _ in model.positions { expect grid.position(key) == model.position(key) }
}

// Generated numbers lean toward the ends of Int, so this is the test for overflow.
test "the grid agrees with the model on any numbers" (world: World, steps: List<Step>) {
  compare(world, steps)
}

// Here items share cells and sit on boundaries, and small queries look their cells up.
test "the grid agrees with the model in busy little worlds" {
  var rng = random.new(each(0..60))
  wrap_x: Length? = if rng.chance(0.6) { 1 + rng.below(30) } else { none }
  wrap_y: Length? = if rng.chance(0.6) { 1 + rng.below(30) } else { none }
  steps = List.filled_by(300, _ => random_step(edit rng))
  compare(World { cell_size: 1 + rng.below(9), wrap_x, wrap_y }, steps)
}

fn random_step(edit rng: random.Rng) -> Step {
  key = u8(rng.below(60))
  point = Point { x: rng.below(31) - 15, y: rng.below(31) - 15 }
  match rng.below(10) {
    0..=2 => :insert(key, point)
    3..=5 => :move(key, point)
    6 => :remove(key)
    7 => :query(point, rng.below(40))
    else => :query(point, rng.below(8))
  }
}
