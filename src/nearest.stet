// Finds the items that are nearest to a point.
//
// The search goes outward in rings of tiles, and takes each ring's tiles nearest first. It stops at
// the first that's too far away to have an item for the shortlist.

import ./arena { Id }
import ./axis { Short }
import ./directory { TileIndex }
import ./plane { Point }
import ./points { Points }
import ./shortlist { Candidate, Count, Shortlist }
import ./tile { Address, Spot, x_of, y_of }

// A tile that's waiting to be searched, and the squared distance of its nearest point.
data Lead { tile: TileIndex, distance: i128 }

fn is_nearer(a: Lead, b: Lead) -> Bool { a.distance < b.distance }

// Returns the nearest of the accepted items that are within `radius` of a wrapped center, in order.
internal fn find<K: Key + Owned + Copy, E>(
  points: Points<K>,
  center: Point,
  count: Count,
  radius: Int,
  accepts: fn(Id) -> Bool fails E,
) -> List<Candidate> fails E {
  proved require points.is_valid(), points.plane.is_wrapped(center), radius >= 0

  var best = Shortlist.new(count, i128(radius) * radius)
  var searched: i128 = -1, wanted = min(points.plane.x.cell_size, radius)
  while searched < best.limit {
    invariant wanted >= 0

    (reach, tiles) = tiles_out_to(points, center, wanted, radius)
    outer = i128(reach) * reach
    var ring =
      Heap.of(leads_between(points, center, tiles, searched, min(outer, best.limit)), is_nearer)
    while ring.pop(is_nearer) is some(lead) and lead.distance <= best.limit {
      search_tile(points, center, lead.tile, edit best, accepts)
    }

    searched = outer
    wanted = Int(min(i128(reach) * 2, radius))
  }

  best.finish()
  best.kept
}

// Returns a reach, and the tiles in the square that goes that far. The reach is the one that's
// wanted, unless that takes a look at every tile. It's then the whole radius, so that no later ring
// has to look at them all again.
fn tiles_out_to<K: Key + Owned + Copy>(
  points: Points<K>,
  center: Point,
  wanted: Int,
  radius: Int,
) -> (Int, List<TileIndex>) {
  proved require points.tiles.is_valid(), points.plane.is_wrapped(center), wanted >= 0, radius >= 0
  claim result.0 == wanted or result.0 == radius

  columns = points.plane.x.tiles_near(center.x, wanted)
  rows = points.plane.y.tiles_near(center.y, wanted)

  // The blank tile isn't counted, or the square would never be large enough in a world that's full.
  if columns.size().checked_mul(rows.size()) is some(area) and area < points.tiles.all.size - 1 {
    return (wanted, points.tiles.find(columns, rows))
  }

  all_columns = points.plane.x.tiles_near(center.x, radius)
  all_rows = points.plane.y.tiles_near(center.y, radius)
  (radius, points.tiles.find(all_columns, all_rows))
}

// Returns those of some tiles whose squared distance is over `inner` and at most `outer`.
fn leads_between<K: Key + Owned + Copy>(
  points: Points<K>,
  center: Point,
  tiles: [TileIndex],
  inner: i128,
  outer: i128,
) -> List<Lead> {
  var leads = List<Lead>()
  for tile in tiles {
    address = points.tiles.all[tile].address
    nearest = Point {
      x: points.plane.x.nearest_in_tile(center.x, address.column),
      y: points.plane.y.nearest_in_tile(center.y, address.row),
    }

    distance = points.plane.squared_gap(center, nearest) else continue
    if inner < distance <= outer { leads.push(Lead { tile, distance }) }
  }

  leads
}

// Adds each of a tile's items that's near enough and is accepted.
fn search_tile<K: Key + Owned + Copy, E>(
  points: Points<K>,
  center: Point,
  index: TileIndex,
  edit best: Shortlist,
  accepts: fn(Id) -> Bool fails E,
) fails E {
  proved require points.is_sound()

  tile = points.tiles.all[index]
  origin = origin_for(points, center, tile.address)
  for slot, spot in points.arena.spots[tile.start..tile.start + tile.size] {
    // Most of a crowd is too far away, and its spots show that at little cost.
    if origin is some(from) and from.squared_gap(spot) > best.limit { continue }
    position = points.position_in(tile, slot)
    distance = points.plane.squared_gap(center, position) else continue
    if distance > best.limit { continue }
    id = points.arena.ids[tile.start + slot]
    if accepts(id) {
      best.add(Candidate { id, offset: points.plane.offset(center, position), distance })
    }
  }
}

// The center, measured as a tile's spots are.
data Origin { x: Short, y: Short }

// It's none unless that gives the exact distance to each of them.
fn origin_for<K: Key + Owned + Copy>(
  points: Points<K>,
  center: Point,
  address: Address,
) -> Origin? {
  if not points.has_exact_spots() { return none }
  Origin {
    x: try points.plane.x.short_way_from(address.column, center.x),
    y: try points.plane.y.short_way_from(address.row, center.y),
  }
}

inline fn Origin.squared_gap(self, spot: Spot) -> Int {
  (across, down) = (x_of(spot) - @x, y_of(spot) - @y)
  across * across + down * down
}
