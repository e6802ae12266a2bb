// Finds the items of up to four tiles that are in a circle.

part proofs/window

import masks
import ./arena { Arena, Id, lanes }
import ./plane { Point }
import ./sieve { Bias, Radius, Step, Steps }
import ./tile { Spot }

// A tile's entries, and the bias that turns their spots into steps from the circle's center.
pub data Run { start: Size = 0, size: u32 = 0, bias: Bias = 0 }

pub data Window { runs: [Run; 4], radius: Radius }

// What a visit is given: an item's id and its offset. A search keeps a log of these, for proofs.
pub spec data Sighting { id: Int, x: Int, y: Int }

pub type Log = ProofOnly<List<Sighting>>

// Calls `visit`, and logs that it did.
pub inline fn report<E>(id: Id, offset: Point, edit log: Log, visit: fn(Id, Point) fails E)
    fails E {
  visit(id, offset)
  log = proof_only(log + [Sighting { id, x: offset.x, y: offset.y }])
}

// Whether a row of lanes can be read from any of the runs' entries.
pub spec fn Window.is_in(self, arena: Arena) -> Bool {
  every run in @runs { run.is_in(arena) }
}

pub spec fn Run.is_in(self, arena: Arena) -> Bool {
  arena.ids.size == arena.spots.size and @start + @size + lanes <= arena.spots.size
}

// The items that are in the circle, in the order of the runs.
pub spec fn Window.sightings(self, arena: Arena) -> [Sighting] {
  @runs[0].sightings(arena, @radius, @runs[0].size)
    + @runs[1].sightings(arena, @radius, @runs[1].size)
    + @runs[2].sightings(arena, @radius, @runs[2].size)
    + @runs[3].sightings(arena, @radius, @runs[3].size)
}

// Those of a run's first few items that are in the circle.
pub spec fn Run.sightings(self, arena: Arena, radius: Radius, count: Int) -> [Sighting] {
  if count <= 0 { return [] }
  earlier = @sightings(arena, radius, count - 1)
  if @is_hit(arena, radius, count - 1) { earlier + [@sighting(arena, count - 1)] } else { earlier }
}

pub spec fn Run.is_hit(self, arena: Arena, radius: Radius, slot: Int) -> Bool {
  slot < @size and sieve.passes(@step(arena, slot), radius)
}

pub spec fn Run.sighting(self, arena: Arena, slot: Int) -> Sighting {
  step = @step(arena, slot)
  Sighting { id: arena.ids.get(@start + slot) else 0, x: sieve.across(step), y: sieve.down(step) }
}

pub spec fn Run.step(self, arena: Arena, slot: Int) -> Step {
  sieve.step_to(arena.spots.get(@start + slot) else 0, @bias)
}

// Calls `visit` with the id and the offset of each item in the circle.
internal inline fn Window.each<E>(
  self,
  arena: Arena,
  id_count: ProofOnly<Int>,
  edit log: Log,
  visit: fn(Id, Point) fails E,
) fails E {
  proved require @is_in(arena), every sighting in @sightings(arena) { sighting.id < id_count }
  claim if succeeds { log == old log + @sightings(arena) }

  spec all = @sightings(arena)
  if (@runs[0].size | @runs[1].size | @runs[2].size | @runs[3].size) < lanes {
    spec line = Line { window: self, arena, firsts: [0, lanes, 2 * lanes, 3 * lanes, 4 * lanes] }
    proof line.has_all_sightings()
    var found = @sift_short_runs(arena.spots, proof_only(line))
    spec var done = 0
    while found != 0 {
      invariant log == old log + all[..line.rank(done)]
      invariant every i in 0..64 {
        has_bit(found, i) == (done <= i < 4 * lanes and line.is_hit(i))
      }

      decreases found

      bit = masks.first_set_bit(found)
      found = masks.clear_first_set_bit(found)
      proof line.skips(done, bit)
      run = @runs[bit / lanes]
      entry = run.start + bit % lanes
      step = sieve.step_to(arena.spots[entry], run.bias)
      prove all.get(line.rank(bit))
        == Sighting { id: arena.ids[entry], x: sieve.across(step), y: sieve.down(step) }
      prove arena.ids[entry] < id_count
      report(
        arena.ids[entry],
        Point { x: sieve.across(step), y: sieve.down(step) },
        edit log,
        visit,
      )
      spec done = bit + 1
    }

    proof line.skips(done, 4 * lanes)
    return
  }

  spec line = @in_rows(arena)
  proof line.has_all_sightings()
  var batch = Batch {}
  loop {
    invariant line.rank(batch.next_row) <= all.size
      and log == old log + all[..line.rank(batch.next_row)]
    decreases line.firsts[4] - batch.next_row

    spec done = line.rank(batch.next_row)
    for hit in 0..@fill(arena.spots, arena.ids, edit batch, proof_only(line)) {
      invariant done + hit <= all.size and log == old log + all[..done + hit]

      prove all.get(done + hit) == batch.sighting(hit)
      report(
        batch.ids[hit],
        Point { x: batch.steps[2 * hit], y: batch.steps[2 * hit + 1] },
        edit log,
        visit,
      )
    }

    if batch.is_last { break }
  }
}

// Returns a bit for each item in the circle, if each tile's items fit in one row of lanes.
simd fn Window.sift_short_runs(self, spots: [Spot], line: ProofOnly<Line>) -> u64 {
  proved require line.is_valid(), line.window == self, line.arena.spots == spots
  proved require line.firsts == [0, lanes, 2 * lanes, 3 * lanes, 4 * lanes]
  claim never panics
  claim every i in 0..64 { has_bit(result, i) == (i < 4 * lanes and line.is_hit(i)) }

  var found: u64 = 0
  for corner in 0..4 {
    invariant every i in 0..64 { has_bit(found, i) == (i < corner * lanes and line.is_hit(i)) }

    run = @runs[corner]
    steps = sieve.steps_from(spots, run.start, run.bias)
    mask = sieve.lanes_within(steps, run.size, @radius)
    found |= u64(mask) << (corner * lanes)
  }

  found
}

const batch_size = 128
const entries_per_line = 16

// Some of the items in a circle, and the row that the search has come to. Gathering them first
// leaves one loop over the visits, and so one end of a loop that the processor can't predict.
data Batch {
  steps: [i16; 2 * batch_size] = [0; 2 * batch_size],
  ids: [Id; batch_size] = [0; batch_size],
  next_row: Size = 0,
  is_last: Bool = false,
}

spec fn Batch.sighting(self, hit: Int) -> Sighting {
  require 0 <= hit < batch_size

  Sighting { id: @ids[hit], x: @steps[2 * hit], y: @steps[2 * hit + 1] }
}

// Puts the next items in a batch, and returns how many.
simd fn Window.fill(
  self,
  spots: [Spot],
  ids: [Id],
  edit batch: Batch,
  line: ProofOnly<Line>,
) -> Int {
  require ids.size == spots.size
  proved require line.is_valid(),
    line.window == self,
    line.arena.spots == spots,
    line.arena.ids == ids
  proved require line.firsts == @in_rows(line.arena).firsts
  proved require batch.next_row % lanes == 0, batch.next_row <= line.firsts[4], not batch.is_last
  spec done = line.rank(old batch.next_row)
  claim never panics
  claim 0 <= result <= batch_size
  claim batch.is_last
    or (batch.next_row % lanes == 0 and old batch.next_row < batch.next_row <= line.firsts[4])
  claim done + result == line.rank(if batch.is_last { line.firsts[4] } else { batch.next_row })
  claim every hit in 0..result {
    @sightings(line.arena).get(done + hit) == batch.sighting(hit)
  }

  // The runs are far apart, so their cache misses are best waited for together.
  for corner in 0..4 {
    for ahead in 0..2 {
      spots.prefetch(@runs[corner].start + ahead * entries_per_line)
      ids.prefetch(@runs[corner].start + ahead * entries_per_line)
    }
  }

  // The runs are laid end to end, each rounded up to whole rows, so that one loop can go through
  // them all. A loop for each would end unpredictably four times.
  var firsts = [0; 5], bases = [0; 4], ends = [0; 4]
  for corner in 0..4 {
    run = @runs[corner]
    firsts[corner + 1] = firsts[corner] + (Int(run.size) + lanes - 1) / lanes * lanes
    bases[corner] = run.start - firsts[corner]
    ends[corner] = firsts[corner] + run.size
  }

  prove firsts == line.firsts
  proof line.has_all_sightings()
  var count = 0, row = batch.next_row
  while row < firsts[4] {
    invariant row % lanes == 0 and old batch.next_row <= row <= firsts[4] and not batch.is_last
    invariant 0 <= count <= batch_size
      and count <= row - old batch.next_row
      and done + count == line.rank(row)
    invariant every hit in 0..count {
      @sightings(line.arena).get(done + hit) == batch.sighting(hit)
    }

    if count > batch_size - lanes {
      batch.next_row = row
      return count
    }

    corner = Int(row >= firsts[1]) + Int(row >= firsts[2]) + Int(row >= firsts[3])
    entry = bases[corner] + row
    prove entry == @runs[corner].start + row - firsts[corner]
      and firsts[corner] <= row < ends[corner]
    prove ends[corner] == firsts[corner] + @runs[corner].size and row + lanes <= firsts[corner + 1]
    steps = sieve.steps_from(spots, entry, @runs[corner].bias)
    mask = sieve.lanes_within(steps, ends[corner] - row, @radius)
    var row_ids = [Id(0); lanes]
    for lane in 0..lanes { row_ids[lane] = ids[entry + lane] }
    prove every lane in 0..lanes {
      has_bit(mask, lane) == line.is_hit(row + lane)
        and line.sighting(row + lane) == Sighting {
          id: row_ids[lane],
          x: sieve.across(steps[lane]),
          y: sieve.down(steps[lane]),
        }
    }

    proof line.packs(row, mask)
    batch.put(count, steps, row_ids, packing_orders[mask])
    count += mask.count_ones()
    row += lanes
  }

  batch.is_last = true
  count
}

// Writes a row of items after the first `count`, in the order that's given.
inline fn Batch.put(edit self, count: Size, steps: Steps, ids: [Id; lanes], order: [Lane; lanes]) {
  proved require count + lanes <= batch_size
  claim never panics
  claim @next_row == old @next_row and @is_last == old @is_last
  claim every hit in 0..count { @sighting(hit) == (old self).sighting(hit) }
  claim every hit in count..count + lanes {
    lane = order[hit - count]
    @sighting(hit)
      == Sighting { id: ids[lane], x: sieve.across(steps[lane]), y: sieve.down(steps[lane]) }
  }

  var packed = [Step(0); lanes]
  for lane in 0..lanes { packed[lane] = steps[order[lane]] }
  for lane in 0..lanes {
    @steps[2 * (count + lane)] = i16.wrap(packed[lane])
    @steps[2 * (count + lane) + 1] = i16.wrap(packed[lane] >> 16)
  }

  for lane in 0..lanes { @ids[count + lane] = ids[order[lane]] }
}

type Lane = u8 where it < lanes

// For each mask, the lanes whose bits are set, and then zeros.
const packing_orders: [[Lane; lanes]; 256] = list_packing_orders()

fn list_packing_orders() -> [[Lane; lanes]; 256] {
  var orders = [[Lane(0); lanes]; 256]
  for mask in 0..256 {
    var count = 0
    for lane in 0..lanes {
      if (mask >> lane) & 1 == 0 { continue }
      orders[mask][count] = Lane(lane)
      count += 1
    }
  }

  orders
}
