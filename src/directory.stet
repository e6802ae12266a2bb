// A hash table from a tile's address to its index, which is laid out for looking up neighbours.
//
// The tiles of a row take consecutive slots, and the rows are spread evenly over the table, so
// those of a compact world don't collide. Any that do go in a Map. Its hash is seeded, which keeps
// the expected time constant whatever the addresses are.

import ./tile { Address, Tile }

// A tile's index in the list of them all.
pub type TileIndex = u32

// The first tile is blank, and stands for each address that has none.
pub const no_tile: TileIndex = 0

// What a slot holds once two tiles have wanted it. It stays until the table is rebuilt.
pub const contested: TileIndex = u32.max_value()

// 2^64 divided by the golden ratio, whose multiples are well spread however many there are.
const golden: u64 = 0x9e37_79b9_7f4a_7c15

// A copy of what a query needs of a slot's tile, which saves it a cache miss. The tag is the tile's
// address. If the tile or its address doesn't fit, or the slot is contested, the tag is `no_tag`.
data Summary { tag: u64 = 0, start: u32 = 0, size: u32 = 0 }

// A column or a row that fits in half of a tag.
pub type Small = Int where -(1 << 31) < it < 1 << 31

const no_tag: u64 = 1 << 63

inline fn tag_of(column: Small, row: Small) -> u64 {
  claim result != no_tag and address_in(result) == Address { column, row }

  u64(u32.wrap(column)) | (u64.wrap(row) <<% 32)
}

spec fn address_in(tag: u64) -> Address {
  Address { column: i32.wrap(tag), row: i32.wrap(tag >> 32) }
}

// What the directory was last told of a tile.
pub data Listing { address: Address, start: Size, size: u32 }

pub spec fn listing_of(tile: Tile) -> Listing {
  Listing { address: tile.address, start: tile.start, size: tile.size }
}

pub type Directory {
  // How many there are is a power of two.
  slots: List<TileIndex>,
  summaries: List<Summary>,
  // How far each row starts from the last, as a fraction of 2^64.
  row_step: u64,
  collided: Map<Address, TileIndex>,
  // How many tiles there can be, and how many more can collide, before it's worth rebuilding.
  tile_limit: Size,
  pub readonly collisions_left: Int,
  pub readonly listings: ProofOnly<SpecMap<TileIndex, Listing>>,
} where summaries.size == slots.size > 0

// Makes a directory of the tiles that hold an item.
internal fn Directory.of(tiles: [Tile]) -> Directory {
  proved require tiles.size <= contested, tiles.size == 0 or tiles[no_tile].size == 0
  proved require have_own_addresses(tiles)
  claim never panics
  claim result.is_valid() and result.collisions_left > 0
  claim result.lists_first(tiles, tiles.size) and result.slot_count() <= 8 * tiles.size + 1

  (size, row_step) = layout_for(tiles)
  var directory = Directory {
    slots: List.filled(size, no_tile),
    summaries: List.filled(size, Summary {}),
    row_step,
    collided: Map(),
    tile_limit: 2 * tiles.size,
    collisions_left: 0,
    listings: proof_only(SpecMap<TileIndex, Listing>()),
  }

  for index, tile in tiles {
    invariant directory.is_valid() and directory.collisions_left >= -index
    invariant directory.lists_first(tiles, index) and directory.slot_count() == size

    if tile.size > 0 { directory.add(tiles, TileIndex(index)) }
  }

  // A rebuild visits each slot and each tile, even a vacant one, and this many pay for that.
  directory.collisions_left = max(size, tiles.size) / 32 + 4
  directory
}

// Returns a table's size and its `row_step`. If the tiles are compact, each address in the box
// around them gets a slot of its own.
fn layout_for(tiles: [Tile]) -> (Size, u64) {
  proved require tiles.size <= contested
  claim never panics
  claim result.0 <= 8 * tiles.size + 1 and u64(result.0).is_power_of_two()

  var left = Int.max_value(), right = Int.min_value(), top = left, bottom = right
  for tile in tiles {
    invariant (left <= right and top <= bottom)
      or (left == top == Int.max_value() and right == bottom == Int.min_value())

    if tile.size == 0 { continue }
    (left, right) = (min(left, tile.address.column), max(right, tile.address.column))
    (top, bottom) = (min(top, tile.address.row), max(bottom, tile.address.row))
  }

  // A row takes one more slot than it's wide, since its start is rounded.
  width = i128(right) - left + 2
  height = i128(bottom) - top + 1
  if height > 0 and width.checked_mul(height) is some(area) and area <= 4 * tiles.size {
    (power_of_two_above(Int(area)), u64.max_value() / u64(height))
  } else {
    (power_of_two_above(3 * tiles.size), golden)
  }
}

fn power_of_two_above(n: Size) -> Size {
  claim n < result <= 2 * n + 1

  1 << u64(n).bit_width()
}

// Whether the table should be rebuilt before another tile is added.
pub fn Directory.is_worn(self, tile_count: Size) -> Bool {
  tile_count >= @tile_limit or @collisions_left <= 0
}

inline fn Directory.slot_of(self, address: Address) -> Int {
  slot_among(@slots.size, @row_step, address)
}

inline fn slot_among(count: Size, row_step: u64, address: Address) -> Int {
  require count > 0
  claim never panics
  claim 0 <= result < count

  row_start = (u64.wrap(address.row) *% row_step).mul_high(u64(count))
  Int((row_start +% u64.wrap(address.column)) & u64(count - 1))
}

// Returns the tile at an address, or `no_tile`.
internal fn Directory.find(self, tiles: [Tile], address: Address) -> TileIndex {
  proved require @is_valid(), @has_addresses_of(tiles), tiles.size > 0
  claim never panics
  claim result == @index_at(address)

  index = @slots[@slot_of(address)]
  if index == contested { return @collided.get(address) else no_tile }
  if tiles[index].address == address { index } else { no_tile }
}

// Returns the start and the size of the run at an address. Whether there's a tile can't be
// predicted, so this doesn't branch on that.
internal inline fn Directory.run_at(self, tiles: [Tile], column: Small, row: Small) -> (Size, u32) {
  proved require @is_valid(),
    @lists_first(tiles, tiles.size),
    tiles.size > 0,
    tiles[no_tile].size == 0
  claim never panics
  claim is_run_of(result.0, result.1, tiles, @index_at(Address { column, row }))

  summary = @summaries[@slot_of(Address { column, row })]
  if summary.tag == no_tag { return @find_run(tiles, Address { column, row }) }
  (summary.start, summary.size * u32(summary.tag == tag_of(column, row)))
}

// Whether these are a tile's entries. If it has none, they may start where any run does.
pub spec fn is_run_of(start: Int, size: Int, tiles: [Tile], index: Int) -> Bool {
  0 <= index < tiles.size
    and size == tiles[index].size
    and (size == 0 or start == tiles[index].start)
    and (start == 0 or any tile in tiles { tile.start == start })
}

fn Directory.find_run(self, tiles: [Tile], address: Address) -> (Size, u32) {
  proved require @is_valid(), @has_addresses_of(tiles), tiles.size > 0

  tile = tiles[@find(tiles, address)]
  (tile.start, tile.size)
}

internal fn Directory.add(edit self, tiles: [Tile], index: TileIndex) {
  proved require @is_valid(), @has_addresses_of(tiles), @collisions_left > Int.min_value()
  proved require no_tile < index < tiles.size <= contested, not @listings.has(index)
  proved require every _, listing in @listings { listing.address != tiles[index].address }
  claim never panics
  claim @is_valid() and @collisions_left >= old @collisions_left - 1
  claim @slot_count() == (old self).slot_count()
  claim identical(@listings, (old @listings).with_entry(index, listing_of(tiles[index])))

  address = tiles[index].address
  slot = @slot_of(address)
  holder = @slots[slot]
  if holder == no_tile {
    @slots[slot] = index
  } else {
    if holder != contested { @collided[tiles[holder].address] = holder }
    @collided[address] = index
    @slots[slot] = contested
    @collisions_left -= 1
  }

  @summaries[slot] = summarize(tiles, @slots[slot]) else Summary { tag: no_tag }
  @listings = proof_only(@listings.with_entry(index, listing_of(tiles[index])))
}

internal fn Directory.remove(edit self, tiles: [Tile], index: TileIndex) {
  proved require @is_valid(), @has_addresses_of(tiles), @listings.has(index)
  claim never panics
  claim @is_valid() and identical(@listings, (old @listings).without(index))
  claim @slot_count() == (old self).slot_count()

  address = tiles[index].address
  slot = @slot_of(address)
  if @slots[slot] == contested {
    @collided.swap_remove(address)
  } else {
    @slots[slot] = no_tile
    @summaries[slot] = Summary {}
  }

  @listings = proof_only(@listings.without(index))
}

// Call this after changing the start or the size of a tile.
internal fn Directory.refresh(edit self, tiles: [Tile], index: TileIndex) {
  proved require @is_valid(), @has_addresses_of(tiles), @listings.has(index)
  claim never panics
  claim @is_valid()
  claim @slot_count() == (old self).slot_count()
  claim identical(@listings, (old @listings).with_entry(index, listing_of(tiles[index])))

  slot = @slot_of(tiles[index].address)
  @summaries[slot] = summarize(tiles, @slots[slot]) else Summary { tag: no_tag }
  @listings = proof_only(@listings.with_entry(index, listing_of(tiles[index])))
}

fn summarize(tiles: [Tile], index: TileIndex) -> Summary? {
  proved require index == contested or index < tiles.size
  claim never panics
  claim if result is some(summary) {
    index != contested and summary.describes(listing_of(tiles[index]))
  }

  if index == contested { return none }
  tile = tiles[index]
  Summary {
    tag: tag_of(try Small.of(tile.address.column), try Small.of(tile.address.row)),
    start: try u32.of(tile.start),
    size: tile.size,
  }
}

spec fn Summary.describes(self, listing: Listing) -> Bool {
  address_in(@tag) == listing.address
    and @start == listing.start
    and @size == listing.size
    and Small.of(listing.address.column) is some(column)
    and Small.of(listing.address.row) is some(row)
    and @tag == tag_of(column, row)
}

// Whether the table leads to each listing, and has nothing else in it.
pub spec fn Directory.is_valid(self) -> Bool {
  u64(@slots.size).is_power_of_two()
    and (every slot in 0..@slots.size { @is_valid_slot(slot) })
    and (every address, index in @collided {
      @slots[@slot_of(address)] == contested and @is_listed_at(index, address)
    })
    and every index, listing in @listings {
      no_tile < index < contested and @candidate_for(listing.address) == index
    }
}

spec fn Directory.is_valid_slot(self, slot: Int) -> Bool {
  require 0 <= slot < @slots.size

  (index, summary) = (@slots[slot], @summaries[slot])
  if index == contested { return summary.tag == no_tag }
  if index == no_tile { return summary == Summary {} }
  @listings.get(index) is some(listing)
    and @slot_of(listing.address) == slot
    and (summary.tag == no_tag or summary.describes(listing))
}

spec fn Directory.is_listed_at(self, index: TileIndex, address: Address) -> Bool {
  @listings.get(index) is some(listing) and listing.address == address
}

spec fn Directory.candidate_for(self, address: Address) -> TileIndex {
  index = @slots[@slot_of(address)]
  if index == contested { @collided.get(address) else no_tile } else { index }
}

pub spec fn Directory.slot_count(self) -> Int { @slots.size }

// The tiles that the table really has an entry for, whatever the listings say.
pub spec fn Directory.stored(self) -> [TileIndex] {
  claim if @is_valid() {
    every index in result { @listings.has(index) }
  }

  @slots.filter(index => index != no_tile and index != contested)
    + @collided.entry_list().map(entry => entry.value)
}

// The tile that's listed at an address, or `no_tile`.
pub spec fn Directory.index_at(self, address: Address) -> TileIndex {
  claim result == no_tile or (@listings.get(result) is some(listing) and listing.address == address)
  claim if @is_valid() {
    every index, listing in @listings {
      listing.address != address or (result == index and index != no_tile)
    }
  }

  index = @candidate_for(address)
  if @is_listed_at(index, address) { index } else { no_tile }
}

// Whether each tile that's listed is still at its address.
pub spec fn Directory.has_addresses_of(self, tiles: [Tile]) -> Bool {
  every index, listing in @listings {
    index < tiles.size and tiles[index].address == listing.address
  }
}

// Whether the listings are those of the first `count` tiles that hold an item, and are up to date.
spec fn Directory.lists_first(self, tiles: [Tile], count: Int) -> Bool {
  count <= tiles.size and every index: TileIndex {
    if index < count and tiles[index].size > 0 {
      @listings.get(index) == listing_of(tiles[index])
    } else {
      not @listings.has(index)
    }
  }
}

// Whether no two tiles that hold an item have the same address.
pub spec fn have_own_addresses(tiles: [Tile]) -> Bool {
  every i, a in tiles {
    every j, b in tiles {
      i == j or a.size == 0 or b.size == 0 or a.address != b.address
    }
  }
}
