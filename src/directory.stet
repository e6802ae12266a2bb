// A hash table from a tile's address to its index, which is laid out for looking up neighbours.
//
// The tiles of a row take consecutive slots, and the rows are spread evenly over the table, so
// those of a compact world don't collide. Any that do go in a Map. Its hash is seeded, which keeps
// the expected time constant whatever the addresses are.

import ./tile { Address, Tile }

// A tile's index in the list of them all.
pub type TileIndex = u32

// The first tile is blank, and stands for each address that has none.
pub const no_tile: TileIndex = 0

// What a slot holds once two tiles have wanted it. It stays until the table is rebuilt.
const contested: TileIndex = u32.max_value()

// 2^64 divided by the golden ratio, whose multiples are well spread however many there are.
const golden: u64 = 0x9e37_79b9_7f4a_7c15

// A copy of what a query needs of a slot's tile, which saves it a cache miss. The tag is the tile's
// address. If the tile or its address doesn't fit, or the slot is contested, the tag is `no_tag`.
data Summary { tag: u64 = 0, start: u32 = 0, size: u32 = 0 }

// A column or a row that fits in half of a tag.
pub type Small = Int where -(1 << 31) < it < 1 << 31

const no_tag: u64 = 1 << 63

inline fn tag_of(column: Small, row: Small) -> u64 {
  u64(u32.wrap(column)) | (u64.wrap(row) <<% 32)
}

pub type Directory {
  // How many there are is a power of two.
  slots: List<TileIndex>,
  summaries: List<Summary>,
  // How far each row starts from the last, as a fraction of 2^64.
  row_step: u64,
  collided: Map<Address, TileIndex>,
  // How many tiles there can be, and how many more can collide, before it's worth rebuilding.
  tile_limit: Size,
  collisions_left: Int,
} where summaries.size == slots.size > 0

// Makes a directory of the tiles that hold an item.
pub fn Directory.of(tiles: [Tile]) -> Directory {
  (size, row_step) = layout_for(tiles)
  var directory = Directory {
    slots: List.filled(size, no_tile),
    summaries: List.filled(size, Summary {}),
    row_step,
    collided: Map(),
    tile_limit: 2 * tiles.size,
    collisions_left: 0,
  }

  for index, tile in tiles {
    if tile.size > 0 { directory.add(tiles, TileIndex(index)) }
  }

  // A rebuild visits each slot and each tile, even a vacant one, and this many pay for that.
  directory.collisions_left = max(size, tiles.size) / 32 + 4
  directory
}

// Returns a table's size and its `row_step`. If the tiles are compact, each address in the box
// around them gets a slot of its own.
fn layout_for(tiles: [Tile]) -> (Size, u64) {
  var left = Int.max_value(), right = Int.min_value(), top = left, bottom = right
  for tile in tiles {
    if tile.size == 0 { continue }
    (left, right) = (min(left, tile.address.column), max(right, tile.address.column))
    (top, bottom) = (min(top, tile.address.row), max(bottom, tile.address.row))
  }

  // A row takes one more slot than it's wide, since its start is rounded.
  width = i128(right) - left + 2
  height = i128(bottom) - top + 1
  if height > 0 and width.checked_mul(height) is some(area) and area <= 4 * tiles.size {
    (power_of_two_above(Int(area)), u64.max_value() / u64(height))
  } else {
    (power_of_two_above(3 * tiles.size), golden)
  }
}

fn power_of_two_above(n: Size) -> Size { 1 << u64(n).bit_width() }

// Whether the table should be rebuilt before another tile is added.
pub fn Directory.is_worn(self, tile_count: Size) -> Bool {
  tile_count >= @tile_limit or @collisions_left <= 0
}

inline fn Directory.slot_of(self, address: Address) -> Int {
  row_start = (u64.wrap(address.row) *% @row_step).mul_high(u64(@slots.size))
  Int((row_start +% u64.wrap(address.column)) & u64(@slots.size - 1))
}

// Returns the tile at an address, or `no_tile`.
pub fn Directory.find(self, tiles: [Tile], address: Address) -> TileIndex {
  index = @slots[@slot_of(address)]
  if index == contested { return @collided.get(address) else no_tile }
  if tiles[index].address == address { index } else { no_tile }
}

// Returns the start and the size of the run at an address. Whether there's a tile can't be
// predicted, so this doesn't branch on that.
pub inline fn Directory.run_at(self, tiles: [Tile], column: Small, row: Small) -> (Size, u32) {
  summary = @summaries[@slot_of(Address { column, row })]
  if summary.tag == no_tag { return @find_run(tiles, Address { column, row }) }
  (summary.start, summary.size * u32(summary.tag == tag_of(column, row)))
}

fn Directory.find_run(self, tiles: [Tile], address: Address) -> (Size, u32) {
  tile = tiles[@find(tiles, address)]
  (tile.start, tile.size)
}

pub fn Directory.add(edit self, tiles: [Tile], index: TileIndex) {
  address = tiles[index].address
  slot = @slot_of(address)
  holder = @slots[slot]
  if holder == no_tile {
    @slots[slot] = index
  } else {
    if holder != contested { @collided[tiles[holder].address] = holder }
    @collided[address] = index
    @slots[slot] = contested
    @collisions_left -= 1
  }

  @refresh(tiles, address)
}

pub fn Directory.remove(edit self, address: Address) {
  slot = @slot_of(address)
  if @slots[slot] == contested {
    @collided.swap_remove(address)
  } else {
    @slots[slot] = no_tile
    @summaries[slot] = Summary {}
  }
}

// Call this after changing the start or the size of the tile at an address.
pub fn Directory.refresh(edit self, tiles: [Tile], address: Address) {
  slot = @slot_of(address)
  @summaries[slot] = summarize(tiles, @slots[slot]) else Summary { tag: no_tag }
}

fn summarize(tiles: [Tile], index: TileIndex) -> Summary? {
  if index == contested { return none }
  tile = tiles[index]
  Summary {
    tag: tag_of(try Small.of(tile.address.column), try Small.of(tile.address.row)),
    start: try u32.of(tile.start),
    size: tile.size,
  }
}

// Whether the directory has nothing but the tiles that hold an item, finds each of them, and is up
// to date.
pub spec fn Directory.is_valid(self, tiles: [Tile]) -> Bool {
  u64(@slots.size).is_power_of_two()
    and @slots.count(slot => slot != no_tile and slot != contested) + @collided.size
      == tiles.count(tile => tile.size > 0)
    and (every index, tile in tiles { tile.size == 0 or @find(tiles, tile.address) == index })
    and every slot, index in @slots {
      @summaries[slot] == (summarize(tiles, index) else Summary { tag: no_tag })
    }
}
