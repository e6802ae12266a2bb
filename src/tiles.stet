// The tiles that hold an item, which are found by their addresses.

import ./axis { Span }
import ./directory { Directory, Small, TileIndex, no_tile }
import ./distinct { is_distinct }
import ./tile { Address, Tile }

// Items refer to their tile by its index in `all`, so only `compact` changes those.
pub type Tiles {
  pub all: List<Tile>,
  // The indexes in `all` whose tiles were dropped, for new ones to reuse with their room.
  vacant: List<TileIndex>,
  directory: Directory,
}

// Whether each tile either holds an item and can be found, or is vacant.
pub spec fn Tiles.is_valid(self) -> Bool {
  @directory.is_valid()
    and not @all.is_empty()
    and is_distinct(@vacant)
    and (every index in @vacant { no_tile < index < @all.size })
    and every index, tile in @all {
      (tile.size == 0) == (index == no_tile or @vacant.has(TileIndex(index)))
    }
}

pub fn Tiles.new() -> Tiles {
  all: List<Tile> = [Tile { address: Address { column: 0, row: 0 } }]
  directory = Directory.of(all)
  Tiles { all, vacant: [], directory }
}

pub fn Tiles.size(self) -> Int { @all.size - 1 - @vacant.size }

// Returns the tile at an address, or `no_tile`.
pub fn Tiles.at(self, address: Address) -> TileIndex { @directory.find(@all, address) }

// Returns the start and the size of the run of items at an address.
pub inline fn Tiles.run_at(self, column: Small, row: Small) -> (Size, u32) {
  @directory.run_at(@all, column, row)
}

// Returns the tile at an address, and first adds an empty one if there's none.
pub fn Tiles.find_or_add(edit self, address: Address) -> TileIndex {
  found = @at(address)
  if found != no_tile { return found }
  if @directory.is_worn(@all.size) {
    // The old table is freed first, so that the new one can take its memory.
    @directory = Directory.of([])
    @directory = Directory.of(@all)
  }

  index = @vacant.pop() else TileIndex(@all.size)
  if index == @all.size { @all.push(Tile { address }) } else { @all[index].address = address }
  @directory.add(@all, index)
  index
}

// Call this after changing a tile's start or size. It drops a tile whose last item has left.
pub fn Tiles.note_change(edit self, index: TileIndex) {
  if @all[index].size > 0 { @directory.refresh(@all, index) } else { @drop(index) }
}

// Call this after moving all of the tiles' runs.
pub fn Tiles.note_packing(edit self) {
  for index, tile in @all {
    if tile.size > 0 { @directory.refresh(@all, TileIndex(index)) }
  }
}

fn Tiles.drop(edit self, index: TileIndex) {
  @directory.remove(@all, index)
  @vacant.push(index)
}

// Whether it's time to compact. That visits each item, so it waits until enough tiles have been
// dropped to pay for it.
pub fn Tiles.is_wasteful(self, item_count: Size) -> Bool {
  @vacant.size > max(8, max(3 * @size(), item_count / 8))
}

// Forgets the tiles that were dropped, and returns the new index of each of the others.
pub fn Tiles.compact(edit self) -> List<TileIndex> {
  var kept: List<Tile> = [@all[no_tile]], new_indexes = List.filled(@all.size, no_tile)
  for index, tile in @all {
    if tile.size == 0 { continue }
    new_indexes[index] = TileIndex(kept.size)
    kept.push(tile)
  }

  @directory = Directory.of(kept)
  @all = kept
  @vacant = []
  new_indexes
}

// Returns the tiles that are in both spans. It goes through the spans' addresses or the tiles,
// whichever are fewer, so a huge span costs no more than a look at each tile.
pub fn Tiles.find(self, columns: Span, rows: Span) -> List<TileIndex> {
  if columns.size().checked_mul(rows.size()) is some(area) and area <= @all.size {
    @find_by_lookup(columns, rows)
  } else {
    @find_by_scan(columns, rows)
  }
}

fn Tiles.find_by_lookup(self, columns: Span, rows: Span) -> List<TileIndex> {
  var found = List<TileIndex>()
  for down in 0..Int(rows.size()) {
    for across in 0..Int(columns.size()) {
      address = Address { column: columns.cell_at(across), row: rows.cell_at(down) }
      index = @at(address)
      if index != no_tile { found.push(index) }
    }
  }

  found
}

fn Tiles.find_by_scan(self, columns: Span, rows: Span) -> List<TileIndex> {
  var found = List<TileIndex>()
  for index, tile in @all {
    if tile.size > 0 and columns.has(tile.address.column) and rows.has(tile.address.row) {
      found.push(TileIndex(index))
    }
  }

  found
}
