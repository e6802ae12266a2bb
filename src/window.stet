// Finds the items of up to four tiles that are in a circle.

import masks
import ./arena { Arena, Id, lanes }
import ./plane { Point }
import ./sieve { Origin, Radius, Step }
import ./tile { Spot }

// A tile's entries, and the circle's center as measured from that tile.
pub data Run { start: Size = 0, size: u32 = 0, origin: Origin = 0 }

pub data Window { runs: [Run; 4], radius: Radius }

// Calls `visit` with the id and the offset of each item in the circle.
pub inline fn Window.each<E>(self, arena: Arena, visit: fn(Id, Point) fails E) fails E {
  if (@runs[0].size | @runs[1].size | @runs[2].size | @runs[3].size) < lanes {
    var found = @sift_short_runs(arena.spots)
    while found != 0 {
      bit = masks.first_set_bit(found)
      found = masks.clear_first_set_bit(found)
      run = @runs[bit / lanes]
      entry = run.start + bit % lanes
      step = sieve.step_to(arena.spots[entry], run.origin)
      visit(arena.ids[entry], Point { x: sieve.across(step), y: sieve.down(step) })
    }

    return
  }

  var batch = Batch {}
  loop {
    for hit in 0..@fill(arena.spots, arena.ids, edit batch) {
      visit(batch.ids[hit], Point { x: batch.steps[2 * hit], y: batch.steps[2 * hit + 1] })
    }

    if batch.is_last { break }
  }
}

// Returns a bit for each item in the circle, if each tile's items fit in one row of lanes.
simd fn Window.sift_short_runs(self, spots: [Spot]) -> u64 {
  var found: u64 = 0
  for corner in 0..4 {
    run = @runs[corner]
    steps = sieve.steps_from(spots, run.start, run.origin)
    mask = sieve.lanes_within(steps, run.size, @radius)
    found |= u64(mask) << (corner * lanes)
  }

  found
}

const batch_size = 128
const entries_per_line = 16

// Some of the items in a circle, and the row that the search has come to. Gathering them first
// leaves one loop over the visits, and so one end of a loop that the processor can't predict.
data Batch {
  steps: [i16; 2 * batch_size] = [0; 2 * batch_size],
  ids: [Id; batch_size] = [0; batch_size],
  next_row: Size = 0,
  is_last: Bool = false,
}

// Puts the next items in a batch, and returns how many.
simd fn Window.fill(self, spots: [Spot], ids: [Id], edit batch: Batch) -> Int {
  require ids.size == spots.size
  claim 0 <= result <= batch_size

  // The runs are far apart, so their cache misses are best waited for together.
  for corner in 0..4 {
    for line in 0..2 {
      spots.prefetch(@runs[corner].start + line * entries_per_line)
      ids.prefetch(@runs[corner].start + line * entries_per_line)
    }
  }

  // The runs are laid end to end, each rounded up to whole rows, so that one loop can go through
  // them all. A loop for each would end unpredictably four times.
  var firsts = [0; 5], bases = [0; 4], ends = [0; 4]
  for corner in 0..4 {
    run = @runs[corner]
    firsts[corner + 1] = firsts[corner] + (Int(run.size) + lanes - 1) / lanes * lanes
    bases[corner] = run.start - firsts[corner]
    ends[corner] = firsts[corner] + run.size
  }

  var count = 0
  for row in batch.next_row..firsts[4] by lanes {
    if count > batch_size - lanes {
      batch.next_row = row
      return count
    }

    corner = Int(row >= firsts[1]) + Int(row >= firsts[2]) + Int(row >= firsts[3])
    entry = bases[corner] + row
    steps = sieve.steps_from(spots, entry, @runs[corner].origin)
    mask = sieve.lanes_within(steps, ends[corner] - row, @radius)
    order = packing_orders[mask]
    var row_ids = [Id(0); lanes], packed = [Step(0); lanes]
    for lane in 0..lanes { row_ids[lane] = ids[entry + lane] }
    for lane in 0..lanes { packed[lane] = steps[order[lane]] }
    for lane in 0..lanes {
      batch.steps[2 * (count + lane)] = i16.wrap(packed[lane])
      batch.steps[2 * (count + lane) + 1] = i16.wrap(packed[lane] >> 16)
    }

    for lane in 0..lanes { batch.ids[count + lane] = row_ids[order[lane]] }
    count += mask.count_ones()
  }

  batch.is_last = true
  count
}

type Lane = u8 where it < lanes

// For each mask, the lanes whose bits are set, and then zeros.
const packing_orders: [[Lane; lanes]; 256] = list_packing_orders()

fn list_packing_orders() -> [[Lane; lanes]; 256] {
  var orders = [[Lane(0); lanes]; 256]
  for mask in 0..256 {
    var count = 0
    for lane in 0..lanes {
      if (mask >> lane) & 1 == 0 { continue }
      orders[mask][count] = Lane(lane)
      count += 1
    }
  }

  orders
}
