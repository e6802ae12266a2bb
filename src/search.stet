// Finds the items that are within a radius of a point.

import masks
import ./axis { Axis }
import ./plane { Point }
import ./points { Points }
import ./sieve { Coordinate, Radius }
import ./tile { Id, lanes }
import ./window

// How many slots a mask has bits for.
const mask_size = 64

// Calls `visit` with the id and the offset of each item within `radius` of a center.
pub inline fn each_within<E>(
  points: Points,
  center: Point,
  radius: Int,
  visit: fn(Id, Point) fails E,
) fails E {
  if window.around(points, center, radius) is some(near) {
    near.each(points.tiles.all, visit)
  } else {
    each_in_spans(points, points.plane.wrap(center), radius, visit)
  }
}

// The general search, which takes any radius and any cell size. Its center is wrapped.
fn each_in_spans<E>(points: Points, center: Point, radius: Int, visit: fn(Id, Point) fails E)
    fails E {
  if radius < 0 { return }
  plane = points.plane
  columns = plane.x.span(center.x, radius).in_tiles()
  rows = plane.y.span(center.y, radius).in_tiles()
  sieve_radius = sieve_radius_for(points, radius)
  for index in points.tiles.find(columns, rows) {
    tile = points.tiles.all[index]
    for first in 0..Int(tile.size) by mask_size {
      var candidates = if sieve_radius is some(scaled) {
        x = from_tile_start(plane.x, center.x, tile.address.column, points.shift)
        y = from_tile_start(plane.y, center.y, tile.address.row, points.shift)
        blocks = tile.used_blocks()[first / lanes..].first_items(mask_size / lanes)
        sieve.slots_within(blocks, sieve.origin_at(x, y), scaled)
      } else {
        u64.max_value() >> max(0, first + mask_size - tile.size)
      }

      while candidates != 0 {
        slot = u32(first + masks.first_set_bit(candidates))
        candidates = masks.clear_first_set_bit(candidates)
        position = points.position_in(tile, slot)
        if plane.is_within(center, position, radius) {
          visit(tile.id(slot), plane.offset(center, position))
        }
      }
    }
  }
}

// Returns a radius in the units of spots that passes each item that's within `radius`. It's none if
// that's too large to sieve, or if a tile's items could be near in both directions round the world.
fn sieve_radius_for(points: Points, radius: Int) -> Radius? {
  if not (has_one_way(points.plane.x, radius) and has_one_way(points.plane.y, radius)) {
    return none
  }

  // Rounding takes less than 1 off the radius, and adds less than the root of 2 to a distance.
  Radius.of(if points.has_exact_spots() { radius } else { (radius >> points.shift) + 3 })
}

// Whether an axis is long enough that a circle can reach a tile by only one way round.
fn has_one_way(axis: Axis, radius: Int) -> Bool {
  period = axis.period else return true
  i128(axis.cell_size) * 2 + radius <= period / 2
}

// Measures a center from the start of a tile that's near it, in the units of spots.
fn from_tile_start(axis: Axis, center: Int, tile: Int, shift: Int) -> Coordinate {
  start = axis.tile_start(tile)
  step = if axis.period is none { center - start } else { i128(axis.offset(Int(start), center)) }
  Coordinate(Int(step >> shift))
}
