// The geometry of one axis, which either goes on for as long as Int does or wraps around.

part proofs/axis

pub type Length = Int where it >= 1

// If there's a period, coordinates run from 0 up to it, and then start again at 0.
pub data Axis { cell_size: Length, period: Length? }

// Whether a coordinate is one that `wrap` could return.
pub spec fn Axis.is_wrapped(self, coordinate: Int) -> Bool {
  if @period is some(period) { 0 <= coordinate < period } else { true }
}

// The distance between any two coordinates, going forward or back, whichever is shorter.
pub spec fn Axis.distance(self, from: Int, to: Int) -> Int {
  period = @period else return max(to - from, from - to)
  forward = (to - from).floor_mod(period)
  min(forward, period - forward)
}

// Whether two coordinates are the same spot, apart from whole laps.
pub spec fn Axis.is_same_spot(self, a: Int, b: Int) -> Bool {
  if @period is some(period) { (a - b).floor_mod(period) == 0 } else { a == b }
}

// Whether a step arrives, and no other way is shorter. If the way back is just as short, the step
// mustn't cross the edge.
pub spec fn Axis.is_shortest_step(self, from: Int, step: Int, to: Int) -> Bool {
  @is_same_spot(from + step, to)
    and max(step, -step) == @distance(from, to)
    and if @period is some(period) and 2 * @distance(from, to) == period {
      from.floor_mod(period) + step == to.floor_mod(period)
    } else {
      true
    }
}

// Returns the usual name for a coordinate, which on an axis that wraps is in 0..period.
pub fn Axis.wrap(self, coordinate: Int) -> Int {
  claim @is_wrapped(result) and @is_same_spot(result, coordinate)
  claim every other: Int { @distance(result, other) == @distance(coordinate, other) }

  period = @period else return coordinate
  prove every other: Int {
    (other - coordinate.floor_mod(period)).floor_mod(period)
      == (other - coordinate).floor_mod(period)
  }

  if 0 <= coordinate < period { coordinate } else { coordinate.floor_mod(period) }
}

// Returns the cell that a wrapped coordinate is in. If the cell size doesn't divide the period, the
// last cell is narrower than the others.
pub fn Axis.cell_of(self, coordinate: Int) -> Int { coordinate.floor_div(@cell_size) }

// The tile that a coordinate is in.
pub spec fn Axis.tile_of(self, coordinate: Int) -> Int { coordinate.floor_div(2 * @cell_size) }

// How far a coordinate is from the start of its tile.
pub spec fn Axis.in_tile(self, coordinate: Int) -> Int {
  claim 0 <= result < 2 * @cell_size

  coordinate - 2 * @tile_of(coordinate) * @cell_size
}

// Returns the first coordinate of a tile, which is two cells wide. The lowest tile may start before
// Int does.
pub fn Axis.tile_start(self, tile: Int) -> i128 { i128(2 * tile) * @cell_size }

// Returns the distance between two wrapped coordinates, the shortest way round.
pub fn Axis.gap(self, from: Int, to: Int) -> u64 {
  claim if @is_wrapped(from) and @is_wrapped(to) { result == @distance(from, to) }

  direct = u64(i128(max(from, to)) - min(from, to))
  period = @period else return direct
  min(direct, u64(period) - direct)
}

// Whether some wrapped coordinate is in a tile.
pub spec fn Axis.has_tile(self, tile: Int) -> Bool {
  start = 2 * tile * @cell_size
  Int.min_value() - 2 * @cell_size < start <= Int.max_value() and @is_wrapped(start)
}

// The coordinate of a tile that's nearest to a wrapped center.
spec fn Axis.closest(self, center: Int, tile: Int) -> Int {
  opaque

  start = 2 * tile * @cell_size
  end = start + 2 * @cell_size
  if start <= center < end { return center }
  period = @period else return if center < start { start } else { end - 1 }
  last = min(end, period) - 1
  if @distance(center, start) <= @distance(center, last) { start } else { last }
}

pub spec fn Axis.distance_to_tile(self, center: Int, tile: Int) -> Int {
  @distance(center, @closest(center, tile))
}

// Returns the coordinate of a tile that's nearest to a wrapped center.
internal fn Axis.nearest_in_tile(self, center: Int, tile: Int) -> Int {
  proved require @is_wrapped(center), @has_tile(tile)
  claim never panics
  claim result == @closest(center, tile) and @is_wrapped(result)

  start = @tile_start(tile)
  end = start + i128(@cell_size) * 2
  if start <= center < end { return center }
  period = @period else return Int(if center < start { start } else { end - 1 })

  // Either end may be the nearer, and the last tile stops where the world does.
  (first, last) = (Int(start), Int(min(end, period) - 1))
  if @gap(center, first) <= @gap(center, last) { first } else { last }
}

// A step that's short enough for its square, and the sum of two such, to fit in an Int.
pub type Short = Int where -(1 << 30) <= it <= 1 << 30

// Measures a wrapped center from the start of a tile. It's none if that's far, or if the shortest
// way to some of the tile might cross the edge.
pub fn Axis.short_way_from(self, tile: Int, center: Int) -> Short? {
  claim if result is some(step) and @is_wrapped(center) { @is_measured_from(tile, center, step) }

  step = try Short.of(try Int.of(center - @tile_start(tile)))
  period = @period else return step
  if step.abs() + i128(@cell_size) * 2 <= period / 2 { step } else { none }
}

// Whether a step from a tile's start to a center gives the distance to each of its coordinates.
pub spec fn Axis.is_measured_from(self, tile: Int, center: Int, step: Int) -> Bool {
  every other: Int {
    if @is_wrapped(other) and @tile_of(other) == tile {
      @distance(center, other) == max(@in_tile(other) - step, step - @in_tile(other))
    }
  }
}

// Returns the shortest step from one wrapped coordinate to another. If both ways round are equally
// long, it's the one that doesn't cross the edge. Their gap has to fit in an Int.
pub fn Axis.offset(self, from: Int, to: Int) -> Int {
  claim result == @step(from, to)
  claim if @is_wrapped(from) and @is_wrapped(to) {
    @is_same_spot(from + result, to) and max(result, -result) == @distance(from, to)
  }

  direct = to - from
  period = @period else return direct
  half = period / 2
  if direct > half { direct - period } else if direct < -half { direct + period } else { direct }
}

// The same, in exact arithmetic.
pub spec fn Axis.step(self, from: Int, to: Int) -> Int {
  direct = to - from
  period = @period else return direct
  if 2 * direct > period {
    direct - period
  } else if 2 * direct < -period {
    direct + period
  } else {
    direct
  }
}

// How far one coordinate is ahead of another. It's only negative on an axis that doesn't wrap.
pub spec fn Axis.distance_ahead(self, from: Int, to: Int) -> Int {
  if @period is some(period) { (to - from).floor_mod(period) } else { to - from }
}

// Returns the shortest step forward from one wrapped coordinate to another, or none if there's no
// such step of at most `length`.
pub fn Axis.step_ahead(self, from: Int, to: Int, length: Int) -> Int? {
  claim never panics
  claim if @is_wrapped(from) and @is_wrapped(to) {
    if result is some(step) {
      step == @distance_ahead(from, to) and 0 <= step <= length
    } else {
      not (0 <= @distance_ahead(from, to) <= length)
    }
  }

  var step = i128(to) - from
  if step < 0 and @period is some(period) { step += period }
  if 0 <= step <= length { Int(step) } else { none }
}

// Whether a stretch of the axis comes within `radius` of a center, directly or across the edge.
pub spec fn Axis.is_near(self, start: Int, length: Int, center: Int, radius: Int) -> Bool {
  lap = @period else 0
  -radius <= center - start < length + radius
    or -radius <= center + lap - start < length + radius
    or -radius <= center - lap - start < length + radius
}

// Whether a span has the tile of each coordinate that's within `radius` of a center, and none
// that's farther off. So a small query has few tiles to look at.
pub spec fn Axis.has_tiles_near(self, tiles: Span, center: Int, radius: Int) -> Bool {
  opaque

  (every coordinate: Int {
    if @is_wrapped(coordinate) and @distance(center, coordinate) <= radius {
      tiles.has(@tile_of(coordinate))
    }
  })
    and every tile: Int {
      if tiles.has(tile) {
        @is_near(2 * tile * @cell_size, 2 * @cell_size, center, radius)
      }
    }
}

// Returns the tiles that have a coordinate within `radius` of a wrapped center.
internal fn Axis.tiles_near(self, center: Int, radius: Int) -> Span {
  proved require @is_wrapped(center), radius >= 0
  claim never panics
  claim @has_tiles_near(result, center, radius)

  prove every coordinate: Int { @cell_of(coordinate) >> 1 == @tile_of(coordinate) }

  cells = @cells_near(center, radius)
  tiles = cells.in_tiles()
  prove every tile: Int {
    if tiles.has(tile) {
      @is_near(2 * tile * @cell_size, 2 * @cell_size, center, radius)
    }
  } by {
    prove @is_near(2 * tile * @cell_size, @cell_size, center, radius)
      or @is_near((2 * tile + 1) * @cell_size, @cell_size, center, radius)
  }

  tiles
}

// Returns the cells that have a coordinate within `radius` of a wrapped center.
pub fn Axis.cells_near(self, center: Int, radius: Int) -> Span {
  require radius >= 0
  claim every coordinate: Int {
    if @is_wrapped(center) and @is_wrapped(coordinate) and @distance(center, coordinate) <= radius {
      result.has(@cell_of(coordinate))
    }
  }

  claim every cell: Int {
    if @is_wrapped(center) and result.has(cell) {
      @is_near(cell * @cell_size, @cell_size, center, radius)
    }
  }

  period = @period else {
    // No item can be past either end of Int, so the span stops there.
    return @cells_between(center.saturating_sub(radius), center.saturating_add(radius))
  }

  if radius >= period / 2 { return @cells_between(0, period - 1) }

  // The ends are wrapped as coordinates, and not as cells, since the last cell may be narrow.
  low = if radius <= center { center - radius } else { center - radius + period }
  high = if radius < period - center { center + radius } else { center - period + radius }
  @cells_round(low, high, period)
}

// Returns the cells that have a coordinate from 0 to `length` ahead of a wrapped start.
pub fn Axis.cells_ahead(self, start: Int, length: Int) -> Span {
  require length >= 0
  claim every coordinate: Int {
    if @is_wrapped(start)
        and @is_wrapped(coordinate)
        and 0 <= @distance_ahead(start, coordinate) <= length {
      result.has(@cell_of(coordinate))
    }
  }

  // No item can be past the end of Int, so the span stops there.
  period = @period else return @cells_between(start, start.saturating_add(length))
  if length >= period { return @cells_between(0, period - 1) }
  end = if length < period - start { start + length } else { start - period + length }
  @cells_round(start, end, period)
}

// Returns the cells from one wrapped coordinate forward to another, across the edge if need be.
inline fn Axis.cells_round(self, low: Int, high: Int, period: Length) -> Span {
  if low <= high { return @cells_between(low, high) }

  // The span crosses the edge. If its two ends are in one cell, that mustn't be counted twice.
  if @cell_of(low) == @cell_of(high) { return @cells_between(0, period - 1) }
  Span { ..@cells_between(low, period - 1), wrapped: @cell_of(high) + 1 }
}

fn Axis.cells_between(self, low: Int, high: Int) -> Span {
  Span { wrapped: 0, first: @cell_of(low), last: @cell_of(high) }
}

// Some columns or rows, by their numbers: those in first..=last, and those in 0..wrapped, which are
// reached across the edge. They may be of cells or of tiles, as the call that gives the span says.
pub data Span { wrapped: Int, first: Int, last: Int }
  where first <= last and (wrapped == 0 or 0 < wrapped <= first)

pub fn Span.size(self) -> i128 { i128(@last) - @first + 1 + @wrapped }

// Returns one of the span's numbers, counting from the lowest.
pub fn Span.nth(self, index: Int) -> Int {
  require 0 <= index < @size()
  claim @has(result) and @index_of(result) == index

  if index < @wrapped { index } else { @first + (index - @wrapped) }
}

// The reverse of `nth`.
pub spec fn Span.index_of(self, number: Int) -> Int {
  if number >= @first { number - @first + @wrapped } else { number }
}

pub fn Span.has(self, number: Int) -> Bool { @first <= number <= @last or 0 <= number < @wrapped }

// Turns a span of cells into one of the tiles that they're in.
pub fn Span.in_tiles(self) -> Span {
  claim every cell: Int {
    if @has(cell) { result.has(cell >> 1) }
  }

  claim every tile: Int {
    if result.has(tile) { @has(2 * tile) or @has(2 * tile + 1) }
  }

  // The two ends of a span that crosses the edge may be in one tile, which mustn't be listed twice.
  wrapped = @wrapped.ceil_div(2)
  if wrapped > 0 and wrapped > @first >> 1 {
    return Span { wrapped: 0, first: 0, last: @last >> 1 }
  }

  Span { wrapped, first: @first >> 1, last: @last >> 1 }
}
