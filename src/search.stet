// Finds the items that are within a radius of a point.

import ./arena { Id }
import ./axis { Axis }
import ./directory { Small, TileIndex }
import ./inland { Inland }
import ./plane { Point }
import ./points { Points }
import ./sieve { Coordinate, Radius }
import ./tile { Tile }
import ./tiles { Tiles }
import ./window { Log, Run, Window }

// Measuring this many items is quicker than working out which tiles are near.
const few_items = 16

// Calls `visit` with the id and the offset of each item within `radius` of a center.
pub inline fn each_within<K: Key + Owned + Copy, E>(
  points: Points<K>,
  center: Point,
  radius: Int,
  visit: fn(Id, Point) fails E,
) fails E {
  var log: Log = proof_only([])
  inland = points.inland
  if 0 <= radius <= inland.cell_size and inland.has(center, radius) {
    window_around(points.tiles, inland, center, radius).each(points.arena, edit log, visit)
  } else if radius >= 0 {
    each_in_spans(points, points.plane.wrap(center), radius, visit)
  }
}

// The usual query is inland and has a radius of up to a cell, so its circle is in two by two tiles.
inline fn window_around(tiles: Tiles, inland: Inland, center: Point, radius: Radius) -> Window {
  side = 2 * inland.cell_size
  (column, x) = inland.tile_before(center.x, radius)
  (row, y) = inland.tile_before(center.y, radius)
  var runs = [
    run_at(tiles, column, row, x, y),
    run_at(tiles, column + 1, row, x - side, y),
    run_at(tiles, column, row + 1, x, y - side),
    run_at(tiles, column + 1, row + 1, x - side, y - side),
  ]

  // A smaller circle may not reach the second column or the second row.
  if radius < inland.cell_size {
    reaches_right = x + radius >= side
    reaches_down = y + radius >= side
    runs[1].size *= u32(reaches_right)
    runs[2].size *= u32(reaches_down)
    runs[3].size *= u32(reaches_right & reaches_down)
  }

  Window { runs, radius }
}

inline fn run_at(tiles: Tiles, column: Small, row: Small, x: Coordinate, y: Coordinate) -> Run {
  (start, size) = tiles.run_at(column, row)
  Run { start, size, origin: sieve.origin_at(x, y) }
}

// The general search, which takes any radius and any cell size. Its center is wrapped.
fn each_in_spans<K: Key + Owned + Copy, E>(
  points: Points<K>,
  center: Point,
  radius: Int,
  visit: fn(Id, Point) fails E,
) fails E {
  if points.items.keys.size <= few_items {
    for tile in points.tiles.all { each_in_tile(points, tile, center, radius, visit) }
    return
  }

  var log: Log = proof_only([])
  plane = points.plane
  columns = plane.x.tiles_near(center.x, radius)
  rows = plane.y.tiles_near(center.y, radius)
  nearby = points.tiles.find(columns, rows)
  sieve_radius = sieve_radius_for(points, radius) else {
    for index in nearby {
      each_in_tile(points, points.tiles.all[index], center, radius, visit)
    }

    return
  }

  for group in nearby.chunks(4) {
    window = window_of(points, group, center, sieve_radius)
    if points.has_exact_spots() {
      window.each(points.arena, edit log, visit)
    } else {
      window.each(points.arena, edit log, (id, _) => {
        position = points.items.positions[id]
        if plane.is_within(center, position, radius) { visit(id, plane.offset(center, position)) }
      })
    }
  }
}

// Measures the distance to each of a tile's items, whatever the radius.
inline fn each_in_tile<K: Key + Owned + Copy, E>(
  points: Points<K>,
  tile: Tile,
  center: Point,
  radius: Int,
  visit: fn(Id, Point) fails E,
) fails E {
  for slot in 0..tile.size {
    position = points.position_in(tile, slot)
    if points.plane.is_within(center, position, radius) {
      visit(points.arena.ids[tile.start + slot], points.plane.offset(center, position))
    }
  }
}

fn window_of<K: Key + Owned + Copy>(
  points: Points<K>,
  group: [TileIndex],
  center: Point,
  radius: Radius,
) -> Window {
  var runs = [Run {}; 4]
  for corner, index in group {
    tile = points.tiles.all[index]
    x = from_tile_start(points.plane.x, center.x, tile.address.column, points.shift)
    y = from_tile_start(points.plane.y, center.y, tile.address.row, points.shift)
    runs[corner] = Run { start: tile.start, size: tile.size, origin: sieve.origin_at(x, y) }
  }

  Window { runs, radius }
}

// Returns a radius in the units of spots that passes each item that's within `radius`. It's none if
// that's too large to sieve, or if a tile's items could be near in both directions round the world.
fn sieve_radius_for<K: Key + Owned + Copy>(points: Points<K>, radius: Int) -> Radius? {
  if not (has_one_way(points.plane.x, radius) and has_one_way(points.plane.y, radius)) {
    return none
  }

  // Rounding takes less than 1 off the radius, and adds less than the root of 2 to a distance.
  Radius.of(if points.has_exact_spots() { radius } else { (radius >> points.shift) + 3 })
}

// Whether an axis is long enough that a circle can reach a tile by only one way round.
fn has_one_way(axis: Axis, radius: Int) -> Bool {
  period = axis.period else return true
  i128(axis.cell_size) * 2 + radius <= period / 2
}

// Measures a center from the start of a tile that's near it, in the units of spots.
fn from_tile_start(axis: Axis, center: Int, tile: Int, shift: Int) -> Coordinate {
  start = axis.tile_start(tile)
  step = if axis.period is none { center - start } else { i128(axis.offset(Int(start), center)) }
  Coordinate(Int(step >> shift))
}
