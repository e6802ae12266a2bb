// A hash table from a tile's address to its index, which is laid out for looking up neighbours.
//
// The tiles of a row take consecutive slots, and the rows are spread evenly over the table, so
// those of a compact world seldom collide. Any that do go in a Map. Its hash is seeded, which keeps
// the expected time constant whatever the addresses are.

import hint
import ./tile { Address, Tile }

// A tile's index in the list of them all.
pub type TileIndex = u32

// The first tile is blank, and stands for each address that has none.
pub const no_tile: TileIndex = 0

// What a slot holds once two tiles have wanted it. It stays until the table is rebuilt.
const contested: TileIndex = u32.max_value()

// The least number of slots for each tile.
const slots_per_tile = 3

// 2^64 divided by the golden ratio.
const golden: u64 = 0x9e37_79b9_7f4a_7c15

pub type Directory {
  // How many there are is a power of two.
  slots: List<TileIndex>,
  collided: Map<Address, TileIndex>,
  // How many tiles have left `collided`, each of which may have left a slot contested for nothing.
  departures: Size,
}

// Makes a directory of the tiles that hold an item.
pub fn Directory.of(tiles: [Tile]) -> Directory {
  size = 1 << u64(tiles.size * slots_per_tile).bit_width()
  var directory = Directory { slots: List.filled(size, no_tile), collided: Map(), departures: 0 }
  for index, tile in tiles {
    if tile.size > 0 { directory.add(tiles, TileIndex(index)) }
  }

  directory
}

// Whether the table should be rebuilt before another tile is added.
pub fn Directory.is_worn(self, tile_count: Size) -> Bool {
  tile_count * slots_per_tile >= @slots.size or @departures > @slots.size / 8
}

inline fn Directory.slot_of(self, address: Address) -> Int {
  row_start = (u64.wrap(address.row) *% golden).mul_high(u64(@slots.size))
  Int((row_start +% u64.wrap(address.column)) & u64(@slots.size - 1))
}

// Returns the only tile that could be at an address. It may be another, or `no_tile`.
pub inline fn Directory.candidate(self, address: Address) -> TileIndex {
  index = @slots[@slot_of(address)]
  if index == contested { @find_collided(address) } else { index }
}

// Returns the tile at an address, or `no_tile`.
pub fn Directory.find(self, tiles: [Tile], address: Address) -> TileIndex {
  index = @candidate(address)
  if tiles[index].address == address { index } else { no_tile }
}

fn Directory.find_collided(self, address: Address) -> TileIndex {
  hint.no_inline()
  @collided.get(address) else no_tile
}

pub fn Directory.add(edit self, tiles: [Tile], index: TileIndex) {
  address = tiles[index].address
  slot = @slot_of(address)
  holder = @slots[slot]
  if holder == no_tile {
    @slots[slot] = index
    return
  }

  if holder != contested { @collided[tiles[holder].address] = holder }
  @collided[address] = index
  @slots[slot] = contested
}

pub fn Directory.remove(edit self, address: Address) {
  slot = @slot_of(address)
  if @slots[slot] == contested {
    @collided.swap_remove(address)
    @departures += 1
  } else {
    @slots[slot] = no_tile
  }
}

// Whether the directory has nothing but the tiles that hold an item, and finds each of them.
pub spec fn Directory.is_valid(self, tiles: [Tile]) -> Bool {
  u64(@slots.size).is_power_of_two()
    and @slots.count(slot => slot != no_tile and slot != contested) + @collided.size
      == tiles.count(tile => tile.size > 0)
    and every index, tile in tiles { tile.size == 0 or @find(tiles, tile.address) == index }
}
