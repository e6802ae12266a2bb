// The tiles that hold an item, which are found by their addresses.

import ./axis { Span }
import ./distinct { is_distinct }
import ./tile { Address, Tile }

// A tile's index in `all`. Items refer to their tile by it, so only `compact` changes it.
pub type TileIndex = u32

// The first tile is blank, and stands for each address that has none.
pub const no_tile: TileIndex = 0

pub type Tiles {
  pub all: List<Tile>,
  // The indexes in `all` whose tiles were dropped, for new ones to reuse.
  vacant: List<TileIndex>,
  indexes: Map<Address, TileIndex>,
}

// Whether each tile either holds an item and can be found, or is vacant and has no blocks.
pub spec fn Tiles.is_valid(self) -> Bool {
  @indexes.size == @size()
    and @all[no_tile].blocks.size == 1
    and is_distinct(@vacant)
    and (every index in @vacant { @all.get(index) is some(tile) and tile.blocks.is_empty() })
    and every index, tile in @all {
      if index == no_tile or @vacant.has(TileIndex(index)) {
        tile.size == 0
      } else {
        tile.size > 0 and @indexes.get(tile.address) == TileIndex(index)
      }
    }
}

pub fn Tiles.new() -> Tiles { Tiles { all: [Tile.blank()], vacant: [], indexes: Map() } }

pub fn Tiles.size(self) -> Int { @all.size - 1 - @vacant.size }

// Returns the tile at an address, or `no_tile`.
pub fn Tiles.at(self, address: Address) -> TileIndex { @indexes.get(address) else no_tile }

// Returns the tile at an address, and first adds an empty one if there's none.
pub fn Tiles.find_or_add(edit self, address: Address) -> TileIndex {
  if @indexes.get(address) is some(index) { return index }
  index = @vacant.pop() else TileIndex(@all.size)
  if index == @all.size { @all.push(Tile.new(address)) } else { @all[index] = Tile.new(address) }
  @indexes[address] = index
  index
}

// Drops a tile whose last item has left.
pub fn Tiles.drop(edit self, index: TileIndex) {
  address = @all[index].address
  @indexes.swap_remove(address)
  @all[index] = Tile.new(address)
  @vacant.push(index)
}

// Whether it's time to compact. That visits each item, so it waits until enough tiles have been
// dropped to pay for it.
pub fn Tiles.is_wasteful(self, item_count: Size) -> Bool {
  @vacant.size > max(8, max(3 * @size(), item_count / 8))
}

// Gives back the room of the tiles that were dropped, and renumbers the rest.
pub fn Tiles.compact(edit self) {
  @all.retain(tile => not tile.blocks.is_empty())
  @all.shrink_to_fit()
  @vacant = []
  @indexes = Map()
  for index in 1..@all.size { @indexes[@all[index].address] = TileIndex(index) }
}

// Returns the tiles that are in both spans. It goes through the spans' addresses or the tiles,
// whichever are fewer, so a huge span costs no more than a look at each tile.
pub fn Tiles.find(self, columns: Span, rows: Span) -> List<TileIndex> {
  if columns.size().checked_mul(rows.size()) is some(area) and area <= @all.size {
    @find_by_lookup(columns, rows)
  } else {
    @find_by_scan(columns, rows)
  }
}

fn Tiles.find_by_lookup(self, columns: Span, rows: Span) -> List<TileIndex> {
  var found = List<TileIndex>()
  for down in 0..Int(rows.size()) {
    for across in 0..Int(columns.size()) {
      address = Address { column: columns.cell_at(across), row: rows.cell_at(down) }
      if @indexes.get(address) is some(index) { found.push(index) }
    }
  }

  found
}

fn Tiles.find_by_scan(self, columns: Span, rows: Span) -> List<TileIndex> {
  var found = List<TileIndex>()
  for index, tile in @all {
    if tile.size > 0 and columns.has(tile.address.column) and rows.has(tile.address.row) {
      found.push(TileIndex(index))
    }
  }

  found
}
