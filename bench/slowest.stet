// Times the slowest single call as a flock arrives, drifts and leaves. An average hides it, since
// only the odd call reorganises the whole grid.
import random
import spatialgrid { Grid, Point }

const cell_size = 1000
const speed = cell_size / 5
const frames = 50

// Each time that's printed is the median of this many runs, so that one interruption can't set it.
const runs = 3

// Keeps the longest time from one lap to the next.
type Stopwatch { last: MonotonicTime, slowest: Duration }

fn Stopwatch.new() -> Stopwatch { Stopwatch { last: Clock.monotonic(), slowest: 0s } }

fn Stopwatch.lap(edit self) {
  now = Clock.monotonic()
  @slowest = max(@slowest, now - @last)
  @last = now
}

// Moves each bird a random step in each frame.
fn drift(edit grid: Grid<Int>, edit birds: [Point], edit rng: random.Rng, after_move: fn()) {
  for _ in 0..frames {
    for key, edit bird in birds {
      bird.x += rng.between(-speed, speed)
      bird.y += rng.between(-speed, speed)
      grid.move(key, bird)
      after_move()
    }
  }
}

// The slowest call of each kind, and the time that all the moves of a drift take.
data Times { insert: Duration, move: Duration, remove: Duration, drift: Duration }

// Scatters birds over a square world that wraps, lets them drift, and removes them.
fn fly(count: Int, birds_per_cell: F64) -> Times {
  side = ((F64(count) / birds_per_cell).sqrt() * F64(cell_size)).to_int() else panic("too wide")
  var rng = random.new(1), grid = Grid<Int>.new(cell_size, wrap_x: side, wrap_y: side)
  var birds = List.filled_by(count, _ => Point { x: rng.below(side), y: rng.below(side) })

  var inserts = Stopwatch.new()
  for key, bird in birds {
    grid.insert(key, bird)
    inserts.lap()
  }

  var moves = Stopwatch.new()
  drift(edit grid, edit birds, edit rng, () => moves.lap())

  // Reading the clock after each move would add to the average, so that has a drift of its own.
  var whole = Stopwatch.new()
  drift(edit grid, edit birds, edit rng, () => {})
  whole.lap()

  var removals = Stopwatch.new()
  for key in 0..count {
    grid.remove(key)
    removals.lap()
  }

  Times {
    insert: inserts.slowest,
    move: moves.slowest,
    remove: removals.slowest,
    drift: whole.slowest,
  }
}

fn median_seconds(all: [Times], time_of: fn(Times) -> Duration) -> F64 {
  all.map(times => time_of(times)).sorted()[all.size / 2].float_seconds()
}

fn report(name: Str, time: F64, unit: Str) {
  Console.print("  {name.pad_end(16)}{time.to_fixed(2).pad_start(10)} {unit}")
}

fn main() {
  for birds_per_cell in [0.01, 3.0] {
    for count in [10_000, 100_000, 1_000_000] {
      Console.print("{count.with_commas()} items, {birds_per_cell} to a cell")
      all = List.filled_by(runs, _ => fly(count, birds_per_cell))
      report(
        "average move",
        median_seconds(all, times => times.drift) * 1e9 / F64(count * frames),
        "ns",
      )
      report("slowest move", median_seconds(all, times => times.move) * 1e3, "ms")
      report("slowest insert", median_seconds(all, times => times.insert) * 1e3, "ms")
      report("slowest remove", median_seconds(all, times => times.remove) * 1e3, "ms")
    }
  }
}
