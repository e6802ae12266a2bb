// The usual query, whose radius is up to a cell, and so has its circle inside two by two tiles.

import masks
import ./directory { TileIndex, no_tile }
import ./inland { Inland }
import ./plane { Point }
import ./points { Points }
import ./sieve { Coordinate, Origin, Radius, Step }
import ./tile { Address, Id, Tile, lanes }

// The four tiles, row by row, and the circle's center as measured from each.
pub data Window { tiles: [TileIndex; 4], origins: [Origin; 4], radius: Radius }

// The first tile that a circle touches along an axis, and its center from there and from the next.
data Reach { tile: Int, center: Coordinate, center_in_next: Coordinate, touches_next: Bool }

inline fn reach(inland: Inland, center: Int, radius: Radius) -> Reach {
  side = 2 * inland.cell_size
  tile = inland.tile_of(center - radius)
  inside = center - tile * side
  Reach {
    tile,
    center: inside,
    center_in_next: inside - side,
    touches_next: inside + radius >= side,
  }
}

// Returns the window of a query, or none if it needs the general search.
pub inline fn around(points: Points, center: Point, radius: Int) -> Window? {
  inland = points.inland
  if not (0 <= radius <= inland.cell_size and inland.has(center, radius)) { return none }
  x = reach(inland, center.x, radius)
  y = reach(inland, center.y, radius)
  tiles = points.tiles
  right = tiles.at(Address { column: x.tile + 1, row: y.tile })
  below = tiles.at(Address { column: x.tile, row: y.tile + 1 })
  diagonal = tiles.at(Address { column: x.tile + 1, row: y.tile + 1 })
  Window {
    tiles: [
      tiles.at(Address { column: x.tile, row: y.tile }),
      if x.touches_next { right } else { no_tile },
      if y.touches_next { below } else { no_tile },
      if x.touches_next & y.touches_next { diagonal } else { no_tile },
    ],
    origins: [
      sieve.origin_at(x.center, y.center),
      sieve.origin_at(x.center_in_next, y.center),
      sieve.origin_at(x.center, y.center_in_next),
      sieve.origin_at(x.center_in_next, y.center_in_next),
    ],
    radius,
  }
}

// Calls `visit` with the id and the offset of each item in the circle.
pub inline fn Window.each<E>(self, tiles: [Tile], visit: fn(Id, Point) fails E) fails E {
  var most: u32 = 0
  for corner in 0..4 { most = max(most, tiles[@tiles[corner]].size) }
  if most <= lanes {
    var found = @sift_first_blocks(tiles)
    while found != 0 {
      bit = masks.first_set_bit(found)
      found = masks.clear_first_set_bit(found)
      block = tiles[@tiles[bit / lanes]].blocks[0]
      step = sieve.step_to(block.spots[bit % lanes], @origins[bit / lanes])
      visit(block.ids[bit % lanes], offset_of(step))
    }

    return
  }

  var batch = Batch {}
  while batch.corner < 4 {
    for hit in 0..@fill(tiles, edit batch) { visit(batch.ids[hit], offset_of(batch.steps[hit])) }
  }
}

inline fn offset_of(step: Step) -> Point { Point { x: sieve.across(step), y: sieve.down(step) } }

// Returns a bit for each item in the circle, among the first eight of each tile.
simd fn Window.sift_first_blocks(self, tiles: [Tile]) -> u64 {
  var found: u64 = 0
  for corner in 0..4 {
    block = tiles[@tiles[corner]].blocks[0]
    found |= u64(sieve.lanes_within(block, @origins[corner], @radius)) << (corner * lanes)
  }

  found
}

const batch_size = 128

// Some of the items in a circle, and the block that the search has come to. Gathering them first
// leaves one loop over the visits, and so one end of a loop that the processor can't predict.
data Batch {
  steps: [Step; batch_size] = [0; batch_size],
  ids: [Id; batch_size] = [0; batch_size],
  corner: Size = 0,
  block: Size = 0,
}

// Puts the next items in a batch, and returns how many.
simd fn Window.fill(self, tiles: [Tile], edit batch: Batch) -> Int {
  claim 0 <= result <= batch_size

  var count = 0, first = batch.block
  for corner in batch.corner..4 {
    blocks = tiles[@tiles[corner]].used_blocks()
    origin = @origins[corner]
    for index in first..blocks.size {
      if count > batch_size - lanes {
        batch.corner = corner
        batch.block = index
        return count
      }

      block = blocks[index]
      mask = sieve.lanes_within(block, origin, @radius)
      order = packing_orders[mask & 255]
      var steps = [Step(0); lanes], ids = block.ids
      for lane in 0..lanes { steps[lane] = sieve.step_to(block.spots[lane], origin) }
      for lane in 0..lanes { batch.steps[count + lane] = steps[order[lane] & 7] }
      for lane in 0..lanes { batch.ids[count + lane] = ids[order[lane] & 7] }
      count += (mask & 255).count_ones()
    }

    first = 0
  }

  batch.corner = 4
  count
}

// For each mask, the lanes whose bits are set, and then zeros.
const packing_orders: [[u8; lanes]; 256] = list_packing_orders()

fn list_packing_orders() -> [[u8; lanes]; 256] {
  var orders = [[u8(0); lanes]; 256]
  for mask in 0..256 {
    var count = 0
    for lane in 0..lanes {
      if (mask >> lane) & 1 == 0 { continue }
      orders[mask][count] = u8(lane)
      count += 1
    }
  }

  orders
}
