// Times the grid on large loads, and on those that would make a simpler grid slow.
import random
import spatialgrid { Grid, Point }

fn report(name: Str, start: MonotonicTime, calls: Int, remark: Str = "") {
  nanoseconds = (Clock.monotonic() - start).float_seconds() * 1e9 / F64(calls)
  Console.print("  {name.pad_end(12)}{nanoseconds.to_fixed(0).pad_start(10)} ns  {remark}")
}

// Scatters birds over a square world that wraps, and then moves each and finds its neighbours.
fn flock(count: Int, birds_per_cell: F64, cell_size: Int = 1000, radius: Int = 1000) {
  Console.print(
    "{count.with_commas()} items, {birds_per_cell} to a cell of {cell_size}, radius {radius}"
  )
  side = ((F64(count) / birds_per_cell).sqrt() * F64(cell_size)).to_int() else panic("too wide")
  speed = cell_size / 5
  rounds = max(1, 1_000_000 / count)
  var rng = random.new(1), grid = Grid<Int>.new(cell_size, wrap_x: side, wrap_y: side)
  var birds = List.filled_by(count, _ => Point { x: rng.below(side), y: rng.below(side) })

  var start = Clock.monotonic()
  for key, bird in birds { grid.insert(key, bird) }
  report("insert", start, count)

  start = Clock.monotonic()
  for _ in 0..rounds {
    for key in 0..count {
      bird = birds[key]
      birds[key] = Point {
        x: bird.x + rng.between(-speed, speed),
        y: bird.y + rng.between(-speed, speed),
      }

      grid.move(key, birds[key])
    }
  }

  report("move", start, count * rounds)

  var found = 0
  start = Clock.monotonic()
  for _ in 0..rounds {
    for bird in birds { found += grid.within(bird, radius).size }
  }

  report("within", start, count * rounds, "finds {found / (count * rounds)}")

  var visited = 0
  start = Clock.monotonic()
  for _ in 0..rounds {
    for bird in birds {
      grid.each_within(bird, radius, (_, _) => { visited += 1 })
    }
  }

  report("each_within", start, count * rounds, "finds {visited / (count * rounds)}")

  start = Clock.monotonic()
  everything = grid.within(birds[0], Int.max_value())
  report("huge query", start, 1, "finds {everything.size}")

  start = Clock.monotonic()
  for key in 0..count { grid.remove(key) }
  report("remove", start, count)
}

// Moves every item two cells along, out of one crowded cell or out of cells that are evenly spaced.
fn migrate(count: Int, spacing: Int) {
  Console.print("{count.with_commas()} items, {spacing} cells apart")
  var grid = Grid<Int>.new(cell_size: 1)
  for key in 0..count {
    grid.insert(key, Point { x: key * spacing, y: key * spacing })
  }

  start = Clock.monotonic()
  for key in 0..count {
    grid.move(key, Point { x: key * spacing + 2, y: key * spacing })
  }

  report("move", start, count)
}

fn main() {
  flock(10, 1.0)
  flock(10_000, 0.0001)
  flock(10_000, 0.1)
  flock(10_000, 3.0)
  flock(10_000, 30.0)
  flock(10_000, 3.0, radius: 100)
  flock(10_000, 0.3, radius: 4000)
  flock(10_000, 3.0, cell_size: 1_000_000, radius: 1_000_000)
  flock(1_000_000, 3.0)
  migrate(1_000_000, 0)
  migrate(1_000_000, 1 << 32)
}
