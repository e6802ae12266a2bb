// A tile is a square of two by two cells, whose items lie side by side in the arena. A query whose
// radius is up to a cell then has four runs of items to read, in place of nine.

import ./arena { Id }
import ./plane { Point }

// A tile's column and row, which are half those of its cells, rounded down.
pub data Address { column: Int, row: Int }

// Where an item is, measured from its tile's corner. x is in the low 16 bits, and y in the high.
pub type Spot = u32

// No spot has a coordinate as large as this.
pub const max_side = 1 << 14

pub fn spot_at(x: Int, y: Int) -> Spot {
  require 0 <= x < max_side, 0 <= y < max_side
  claim x_of(result) == x and y_of(result) == y

  Spot(x | (y << 16))
}

pub fn x_of(spot: Spot) -> Int { spot & 0xffff }
pub fn y_of(spot: Spot) -> Int { spot >> 16 }

// Which of a tile's four cells an item is in.
pub type Quarter = Int where 0 <= it < 4

// All that there is to know of an item in a tile. Only proofs keep this in one piece.
pub data Member { id: Id, spot: Spot, quarter: Quarter, position: Point }

// A tile owns `room` entries of the arena from `start`, and the first `size` of them are its items.
// A Map can't hold more keys than a u32 can count.
pub data Tile {
  address: Address,
  start: Size = 0,
  size: u32 = 0,
  room: u32 = 0,
  cell_counts: [u32; 4] = [0; 4],
  members: ProofOnly<List<Member>> = proof_only([]),
}

// Whether two tiles differ only in where their runs are.
pub spec fn Tile.is_moved(self, other: Tile) -> Bool {
  @address == other.address
    and @size == other.size
    and @cell_counts == other.cell_counts
    and @members == other.members
}

// How many items some tiles hold.
pub spec fn population(tiles: [Tile]) -> Int { tiles.sum(tile => Int(tile.size)) }

// Counts one more item in a cell, and returns whether it's the first.
pub fn Tile.enter(edit self, quarter: Quarter) -> Bool {
  @cell_counts[quarter] += 1
  @cell_counts[quarter] == 1
}

// Counts one item fewer in a cell, and returns whether it was the last.
pub fn Tile.leave(edit self, quarter: Quarter) -> Bool {
  @cell_counts[quarter] -= 1
  @cell_counts[quarter] == 0
}
