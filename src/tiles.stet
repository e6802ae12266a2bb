// The tiles that hold an item, which are found by their addresses.

import ./axis { Span }
import ./directory { Directory, TileIndex, no_tile }
import ./distinct { is_distinct }
import ./tile { Address, Tile }

// Items refer to their tile by its index in `all`, so only `compact` changes those.
pub type Tiles {
  pub all: List<Tile>,
  // The indexes in `all` whose tiles were dropped, for new ones to reuse.
  vacant: List<TileIndex>,
  directory: Directory,
}

// Whether each tile either holds an item and can be found, or is vacant and has no blocks.
pub spec fn Tiles.is_valid(self) -> Bool {
  @directory.is_valid(@all)
    and @all[no_tile].blocks.size == 1
    and is_distinct(@vacant)
    and (every index in @vacant { @all.get(index) is some(tile) and tile.blocks.is_empty() })
    and every index, tile in @all {
      (tile.size == 0) == (index == no_tile or @vacant.has(TileIndex(index)))
    }
}

pub fn Tiles.new() -> Tiles {
  all: List<Tile> = [Tile.blank()]
  directory = Directory.of(all)
  Tiles { all, vacant: [], directory }
}

pub fn Tiles.size(self) -> Int { @all.size - 1 - @vacant.size }

// Returns the tile at an address, or `no_tile`.
pub inline fn Tiles.at(self, address: Address) -> TileIndex { @directory.find(@all, address) }

// Returns the tile at an address, and first adds an empty one if there's none.
pub fn Tiles.find_or_add(edit self, address: Address) -> TileIndex {
  found = @at(address)
  if found != no_tile { return found }
  if @directory.is_worn(@all.size) { @directory = Directory.of(@all) }
  index = @vacant.pop() else TileIndex(@all.size)
  if index == @all.size { @all.push(Tile.new(address)) } else { @all[index] = Tile.new(address) }
  @directory.add(@all, index)
  index
}

// Drops a tile whose last item has left.
pub fn Tiles.drop(edit self, index: TileIndex) {
  address = @all[index].address
  @directory.remove(address)
  @all[index] = Tile.new(address)
  @vacant.push(index)
}

// Whether it's time to compact. That visits each item, so it waits until enough tiles have been
// dropped to pay for it.
pub fn Tiles.is_wasteful(self, item_count: Size) -> Bool {
  @vacant.size > max(8, max(3 * @size(), item_count / 8))
}

// Gives back the room of the tiles that were dropped, and renumbers the rest.
pub fn Tiles.compact(edit self) {
  @all.retain(tile => not tile.blocks.is_empty())
  @all.shrink_to_fit()
  @vacant = []
  @directory = Directory.of(@all)
}

// Returns the tiles that are in both spans. It goes through the spans' addresses or the tiles,
// whichever are fewer, so a huge span costs no more than a look at each tile.
pub fn Tiles.find(self, columns: Span, rows: Span) -> List<TileIndex> {
  if columns.size().checked_mul(rows.size()) is some(area) and area <= @all.size {
    @find_by_lookup(columns, rows)
  } else {
    @find_by_scan(columns, rows)
  }
}

fn Tiles.find_by_lookup(self, columns: Span, rows: Span) -> List<TileIndex> {
  var found = List<TileIndex>()
  for down in 0..Int(rows.size()) {
    for across in 0..Int(columns.size()) {
      address = Address { column: columns.cell_at(across), row: rows.cell_at(down) }
      index = @at(address)
      if index != no_tile { found.push(index) }
    }
  }

  found
}

fn Tiles.find_by_scan(self, columns: Span, rows: Span) -> List<TileIndex> {
  var found = List<TileIndex>()
  for index, tile in @all {
    if tile.size > 0 and columns.has(tile.address.column) and rows.has(tile.address.row) {
      found.push(TileIndex(index))
    }
  }

  found
}
