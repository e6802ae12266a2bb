// Facts about distances, steps and tiles along an axis.

part of axis

// No step that arrives is shorter than the distance, however many laps it takes. Nothing calls
// this, but it's README.md's promise that a distance is the shortest way round.
pub proof fn no_way_is_shorter(axis: Axis, from: Int, step: Int, to: Int) {
  require axis.is_same_spot(from + step, to)
  claim axis.distance(from, to) <= max(step, -step)
}

pub proof fn distance_is_symmetric(axis: Axis, a: Int, b: Int) {
  claim axis.distance(a, b) == axis.distance(b, a)
}

pub proof fn tiles_are_pairs_of_cells(axis: Axis, coordinate: Int) {
  // Our own proof would take this for granted, but that of a program which uses the package won't.
  require Int.min_value() <= coordinate <= Int.max_value()
  claim axis.cell_of(coordinate)
    == 2 * axis.tile_of(coordinate) + Int(axis.in_tile(coordinate) >= axis.cell_size)
}

pub proof fn tiles_do_not_overlap(axis: Axis, coordinate: Int, tile: Int) {
  claim (axis.tile_of(coordinate) == tile)
    == (0 <= coordinate - 2 * tile * axis.cell_size < 2 * axis.cell_size)
}

// A tile's closest coordinate is in that tile, and no other there is nearer.
pub proof fn none_is_closer(axis: Axis, center: Int, other: Int) {
  require axis.is_wrapped(center), axis.is_wrapped(other)

  spec closest = axis.closest(center, axis.tile_of(other))
  claim axis.is_wrapped(closest) and axis.tile_of(closest) == axis.tile_of(other)
  claim 0 <= axis.distance(center, closest) <= axis.distance(center, other)

  tiles_do_not_overlap(axis, other, axis.tile_of(other))
  tiles_do_not_overlap(axis, closest, axis.tile_of(other))
}

pub proof fn step_is_shortest(axis: Axis, from: Int, to: Int) {
  require axis.is_wrapped(from), axis.is_wrapped(to)

  spec step = axis.step(from, to)
  claim axis.is_same_spot(from + step, to) and max(step, -step) == axis.distance(from, to)
}

// That's so from any name for the same spot, too.
pub proof fn step_is_shortest_from(axis: Axis, from: Int, wrapped: Int, to: Int) {
  require axis.is_wrapped(wrapped), axis.is_same_spot(wrapped, from), axis.is_wrapped(to)
  claim axis.is_shortest_step(from, axis.step(wrapped, to), to)

  step_is_shortest(axis, wrapped, to)
  if axis.period is some(period) {
    prove from.floor_mod(period) == wrapped
    prove (to - from).floor_mod(period) == (to - wrapped).floor_mod(period)
  }
}

// A step of the distance ahead arrives, from any name for the same spot, and no step forward is
// shorter.
pub proof fn distance_ahead_is_lowest(axis: Axis, from: Int, wrapped: Int, to: Int) {
  require axis.is_same_spot(wrapped, from)

  spec ahead = axis.distance_ahead(wrapped, to)
  claim axis.is_same_spot(from + ahead, to)
  claim every step: Int {
    if step >= 0 and axis.is_same_spot(from + step, to) { 0 <= ahead <= step }
  }
}
