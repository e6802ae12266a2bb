// Times a bird finding its eight nearest others, against widening a radius and sorting by hand.
import random
import spatialgrid { Grid, Neighbour, Point }

const bird_count = 100_000
const cell_size = 1000
const wanted = 8

fn squared(offset: Point) -> Int { offset.x * offset.x + offset.y * offset.y }

// Doubles a radius until it has enough, and then sorts those.
fn by_hand(sky: Grid<Int>, me: Int, here: Point) -> List<Neighbour<Int>> {
  var found = List<Neighbour<Int>>(), radius = cell_size
  while found.size < wanted {
    found.clear()
    sky.each_within(here, radius, (key, offset) => {
      if key != me { found.push(Neighbour<Int> { key, offset }) }
    })

    radius *= 2
  }

  found.sort_by_int(neighbour => squared(neighbour.offset))
  found.truncate(wanted)
  found
}

// Prints how long a search takes on average, and returns the sum of the distances that it finds.
fn measure(name: Str, spots: [Point], search: fn(Int, Point) -> List<Neighbour<Int>>) -> i128 {
  var total: i128 = 0
  start = Clock.monotonic()
  for me, here in spots {
    total += search(me, here)[..wanted].sum(neighbour => squared(neighbour.offset))
  }

  microseconds = (Clock.monotonic() - start).float_seconds() * 1e6 / F64(spots.size)
  Console.print("  {name.pad_end(12)}{microseconds.to_fixed(2).pad_start(10)} us")
  total
}

fn compare(title: Str, sky: Grid<Int>, spots: [Point]) {
  Console.print(title)
  ours =
    measure("nearest", spots, (me, here) => sky.nearest(here, wanted, accepts: key => key != me))
  theirs = measure("by hand", spots, (me, here) => by_hand(sky, me, here))
  if ours != theirs { panic("the two ways found different birds") }
}

// Scatters birds over a square. Each looks around, and then so do stragglers 10,000 cells away.
fn flock(birds_per_cell: F64) {
  side =
    ((F64(bird_count) / birds_per_cell).sqrt() * F64(cell_size)).to_int() else panic("too wide")
  var rng = random.new(1), sky = Grid<Int>.new(cell_size)
  for key in 0..bird_count {
    sky.insert(key, Point { x: rng.below(side), y: rng.below(side) })
  }

  // `stet prove` of the whole project needs this call of `position`, which `insert`'s claims name.
  birds = List.filled_by(bird_count, key => sky.position(key) else panic("every bird was inserted"))
  compare("In a flock of {birds_per_cell} to a cell", sky, birds)

  stragglers = List.filled_by(50, _ => Point { x: -10_000 * cell_size, y: rng.below(side) })
  compare("Far from that flock", sky, stragglers)
}

fn main() {
  for birds_per_cell in [0.1, 3.0, 100.0] { flock(birds_per_cell) }
}
