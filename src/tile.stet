// A tile is a square of two by two cells, and keeps their items side by side in little room. A
// query whose radius is up to a cell then has four tiles to read, in place of nine cells.

// An item's number. A Set can't hold more keys than this can count.
pub type Id = u32

// A tile's column and row, which are half those of its cells, rounded down.
pub data Address { column: Int, row: Int }

// Where an item is, measured from its tile's corner. x is in the low 16 bits, and y in the high.
pub type Spot = u32

// No spot has a coordinate as large as this.
pub const max_side = 1 << 14

// What an unused lane holds. It's far from any spot.
const nowhere: Spot = 0x9000_0000

pub fn spot_at(x: Int, y: Int) -> Spot {
  require 0 <= x < max_side, 0 <= y < max_side

  Spot(x | (y << 16))
}

pub fn x_of(spot: Spot) -> Int { spot & 0xffff }
pub fn y_of(spot: Spot) -> Int { spot >> 16 }

// Which of a tile's four cells an item is in.
pub type Quarter = Int where 0 <= it < 4

pub const lanes = 8

// Eight items, which take up one cache line.
pub data Block { spots: [Spot; lanes], ids: [Id; lanes] }

const empty_block = Block { spots: [nowhere; lanes], ids: [0; lanes] }

// The items are in slots 0..size, and the lanes after those hold `nowhere`.
pub type Tile {
  pub readonly address: Address,
  pub readonly blocks: List<Block>,
  pub readonly size: u32,
  cell_counts: [u32; 4],
}

// Whether the unused lanes hold `nowhere`, and the counts agree with the quarter that each slot's
// item is in.
pub spec fn Tile.is_valid(self, quarters: [Int]) -> Bool {
  quarters.size == @size <= @blocks.size * lanes
    and (every slot in @size..@blocks.size * lanes { @spot(u32(slot)) == nowhere })
    and every quarter in 0..4 { @cell_counts[quarter] == quarters.count(it => it == quarter) }
}

pub fn Tile.new(address: Address) -> Tile {
  Tile { address, blocks: [], size: 0, cell_counts: [0; 4] }
}

// Returns a tile with a block that a query can read, and no items.
pub fn Tile.blank() -> Tile {
  Tile { ..Tile.new(Address { column: 0, row: 0 }), blocks: [empty_block] }
}

// The blocks that hold an item.
pub fn Tile.used_blocks(self) -> [Block] { @blocks[..(Int(@size) + lanes - 1) / lanes] }

pub fn Tile.spot(self, slot: u32) -> Spot { @blocks[slot / lanes].spots[slot % lanes] }
pub fn Tile.id(self, slot: u32) -> Id { @blocks[slot / lanes].ids[slot % lanes] }

pub fn Tile.set_spot(edit self, slot: u32, spot: Spot) {
  @blocks[slot / lanes].spots[slot % lanes] = spot
}

pub fn Tile.set_id(edit self, slot: u32, id: Id) { @blocks[slot / lanes].ids[slot % lanes] = id }

// Counts one more item in a cell, and returns whether it's the first.
pub fn Tile.enter(edit self, quarter: Quarter) -> Bool {
  @cell_counts[quarter] += 1
  @cell_counts[quarter] == 1
}

// Counts one item fewer in a cell, and returns whether it was the last.
pub fn Tile.leave(edit self, quarter: Quarter) -> Bool {
  @cell_counts[quarter] -= 1
  @cell_counts[quarter] == 0
}

// Adds an item, and returns its slot.
pub fn Tile.push(edit self, id: Id, spot: Spot) -> u32 {
  slot = @size
  if slot == @blocks.size * lanes { @refit() }
  @set_id(slot, id)
  @set_spot(slot, spot)
  @size += 1
  slot
}

// Removes the item in a slot. The last item fills the gap, and this returns its id, which is the
// removed item's own if that was the last.
pub fn Tile.swap_remove(edit self, slot: u32) -> Id {
  @size -= 1
  last = @id(@size)
  @set_id(slot, last)
  @set_spot(slot, @spot(@size))
  @set_spot(@size, nowhere)

  // Otherwise a flock would leave room for all of itself in each tile where one bird stayed behind.
  if @blocks.size > 1 and Int(@size) * 3 <= @blocks.size * lanes { @refit() }
  last
}

// Makes room for a quarter more items than there are, and at least one more.
fn Tile.refit(edit self) {
  wanted = (Int(@size) + @size / 4) / lanes + 1
  var blocks = List<Block>()
  blocks.reserve_exact(wanted)
  blocks.extend(@blocks.first_items(wanted))
  blocks.grow_to(wanted, empty_block)
  @blocks = blocks
}
