// The tiles that hold an item, which are found by their addresses.

import ./axis { Span }
import ./directory { Directory, Small, TileIndex, contested, is_run_of, listing_of, no_tile }
import ./proofs/distinct { is_distinct }
import ./tile { Address, Tile, population }

// Items refer to their tile by its index in `all`, so only `compact` changes those.
pub type Tiles {
  pub all: List<Tile>,
  // The indexes in `all` whose tiles were dropped, for new ones to reuse with their room.
  vacant: List<TileIndex>,
  pub readonly directory: Directory,
}

// Stands for the tile that's being changed, when none is. `no_tile` wouldn't do, since that's the
// index of the blank tile, which would then count as in use.
const none_changing = -1

// Whether each tile either holds an item and can be found, or is vacant. So the directory has
// nothing that's empty.
pub spec fn Tiles.is_valid(self) -> Bool {
  @is_tracking(none_changing) and @is_fresh(none_changing)
}

// The same, while one tile is being changed, and may be empty.
spec fn Tiles.is_changing(self, index: Int) -> Bool {
  no_tile < index < @all.size and @is_tracking(index) and @is_fresh(index)
}

// Whether the directory lists just the tiles that are in use, and the rest are vacant or blank. The
// one that's `changing` is in use even if it's empty.
spec fn Tiles.is_tracking(self, changing: Int) -> Bool {
  0 < @all.size <= contested
    and @all[no_tile].size == 0
    and @directory.is_valid()
    and @directory.slot_count() <= 8 * @all.size + 1
    and @directory.has_addresses_of(@all)
    and is_distinct(@vacant)
    and (every index in @vacant { no_tile < index < @all.size })
    and every index, tile in @all {
      is_used = tile.size > 0 or index == changing
      @directory.listings.has(TileIndex(index)) == is_used
        and @vacant.has(TileIndex(index)) == (index != no_tile and not is_used)
    }
}

// Whether each listing is up to date, apart from that of the tile that's `changing`.
spec fn Tiles.is_fresh(self, changing: Int) -> Bool {
  every index, listing in @directory.listings {
    index == changing or (index < @all.size and listing == listing_of(@all[index]))
  }
}

// Whether this is the tile that holds the items at an address, or `no_tile` if there are none.
spec fn is_tile_at(tiles: [Tile], index: Int, address: Address) -> Bool {
  0 <= index < tiles.size
    and (tiles[index].size > 0) == (index != no_tile)
    and every other, tile in tiles {
      tile.size == 0 or (tile.address == address) == (other == index)
    }
}

pub fn Tiles.new() -> Tiles {
  claim result.is_valid() and result.all == [Tile { address: Address { column: 0, row: 0 } }]

  all: List<Tile> = [Tile { address: Address { column: 0, row: 0 } }]
  directory = Directory.of(all)
  Tiles { all, vacant: [], directory }
}

internal fn Tiles.size(self) -> Int {
  proved require @is_tracking(none_changing)
  claim never panics
  claim 0 <= result < @all.size and result <= population(@all)

  // Each tile that's empty is vacant, apart from the first.
  spec empty = range_list(1, @all.size).filter(index => @all[index].size == 0)
  proof pigeonhole(empty, index => TileIndex.wrap(index), @vacant)
  prove every end in 1..@all.size + 1 {
    end - 1 <= population(@all[..end]) + range_list(1, end).count(index => @all[index].size == 0)
  }

  proof pigeonhole_in_range(@vacant, index => Int(index), 1, @all.size)
  @all.size - 1 - @vacant.size
}

// Returns the tile at an address, or `no_tile`.
internal fn Tiles.at(self, address: Address) -> TileIndex {
  proved require @is_valid()
  claim never panics
  claim is_tile_at(@all, result, address)

  @directory.find(@all, address)
}

// Returns the start and the size of the run of items at an address.
internal inline fn Tiles.run_at(self, column: Small, row: Small) -> (Size, u32) {
  proved require @is_valid()
  claim never panics
  claim is_run_of(result.0, result.1, @all, @index_at(Address { column, row }))

  @directory.run_at(@all, column, row)
}

pub spec fn Tiles.index_at(self, address: Address) -> TileIndex {
  claim if @is_valid() { is_tile_at(@all, result, address) }

  @directory.index_at(address)
}

// Returns the tile at an address, and first adds an empty one if there's none.
internal fn Tiles.find_or_add(edit self, address: Address) -> TileIndex {
  proved require @is_valid(), population(@all) < contested - 1
  claim never panics
  claim @is_changing(result) and has_opened(@all, old @all, result, address)

  found = @at(address)
  if found != no_tile { return found }
  if @directory.is_worn(@all.size) {
    // The old table is freed first, so that the new one can take its memory.
    @directory = Directory.of([])
    @directory = Directory.of(@all)
  }

  // If no tile is vacant, they all have an item, so there are too few for an index to be
  // `contested`.
  proof if @vacant.is_empty() { sum_le(@all[1..], _ => 1, tile => Int(tile.size)) }
  index = @vacant.pop() else TileIndex(@all.size)
  if index == @all.size { @all.push(Tile { address }) } else { @all[index].address = address }
  @directory.add(@all, index)
  index
}

// Whether some tiles are as they were, but that an empty one may have been added or given an
// address.
pub spec fn has_opened(tiles: [Tile], before: [Tile], index: Int, address: Address) -> Bool {
  if index == before.size { return tiles == before + [Tile { address }] }
  0 <= index < before.size
    and (before[index].size == 0 or before[index].address == address)
    and tiles == before.with_item_at(index, Tile { ..before[index], address })
}

// Call this after changing a tile's start or size. It drops a tile whose last item has left.
internal fn Tiles.note_change(edit self, index: TileIndex) {
  proved require @is_changing(index)
  claim never panics
  claim @is_valid() and @all == old @all

  if @all[index].size > 0 {
    @directory.refresh(@all, index)
  } else {
    @directory.remove(@all, index)
    @vacant.push(index)
  }
}

// Call this after moving all of the tiles' runs.
internal fn Tiles.note_packing(edit self) {
  proved require @is_tracking(none_changing)
  claim never panics
  claim @is_valid() and @all == old @all

  for done, tile in @all {
    invariant @is_tracking(none_changing)
    invariant every index, listing in @directory.listings {
      index >= done or listing == listing_of(@all[index])
    }

    if tile.size > 0 { @directory.refresh(@all, TileIndex(done)) }
  }
}

// Whether it's time to compact. That visits each item, so it waits until enough tiles have been
// dropped to pay for it.
internal fn Tiles.is_wasteful(self, item_count: Size) -> Bool {
  proved require @is_valid(), item_count == population(@all)
  claim never panics
  claim result or @all.size <= 4 * item_count + 9

  @vacant.size > max(8, max(3 * @size(), item_count / 8))
}

// Forgets the tiles that were dropped, and returns the new index of each of the others.
internal fn Tiles.compact(edit self) -> List<TileIndex> {
  proved require @is_valid()
  claim never panics
  claim @is_valid() and has_compacted(@all, old @all, result, old @all.size)
  claim @all.size <= population(@all) + 1

  var kept: List<Tile> = [@all[no_tile]], new_indexes = List.filled(@all.size, no_tile)
  for index, tile in @all {
    invariant kept.size <= max(index, 1) and has_compacted(kept, @all, new_indexes, index)

    if tile.size == 0 { continue }
    new_indexes[index] = TileIndex(kept.size)
    kept.push(tile)
  }

  proof sum_le(kept[1..], _ => 1, tile => Int(tile.size))
  @directory = Directory.of(kept)
  @all = kept
  @vacant = []
  new_indexes
}

// Whether `kept` has the blank tile, and then each of the first few tiles that holds an item.
pub spec fn has_compacted(
  kept: [Tile],
  tiles: [Tile],
  new_indexes: [TileIndex],
  done: Int,
) -> Bool {
  0 <= done <= tiles.size == new_indexes.size
    and tiles.size > 0
    and kept == [tiles[no_tile]] + tiles[..done].filter(tile => tile.size > 0)
    and (every i in 0..done {
      tiles[i].size == 0
        or (no_tile < new_indexes[i] < kept.size and kept[new_indexes[i]] == tiles[i])
    })
    and every j in 1..kept.size {
      any i in 0..done { tiles[i].size > 0 and new_indexes[i] == j }
    }
}

// Returns the tiles that are in both spans. It goes through the spans' addresses or the tiles,
// whichever are fewer, so a huge span costs no more than a look at each tile.
internal fn Tiles.find(self, columns: Span, rows: Span) -> List<TileIndex> {
  proved require @is_valid()
  claim never panics
  claim are_tiles_in(result, @all, columns, rows)

  if columns.size().checked_mul(rows.size()) is some(area) and area <= @all.size {
    @find_by_lookup(columns, rows)
  } else {
    @find_by_scan(columns, rows)
  }
}

// Whether a list has just the tiles that hold an item and are in both spans, once each.
pub spec fn are_tiles_in(found: [TileIndex], tiles: [Tile], columns: Span, rows: Span) -> Bool {
  is_distinct(found) and every index: TileIndex {
    found.has(index) == (index < tiles.size and is_in(tiles[index], columns, rows))
  }
}

spec fn is_in(tile: Tile, columns: Span, rows: Span) -> Bool {
  tile.size > 0 and columns.has(tile.address.column) and rows.has(tile.address.row)
}

// Whether a tile is in both spans, and comes before a position in them.
spec fn is_before(tile: Tile, columns: Span, rows: Span, across: Int, down: Int) -> Bool {
  row = rows.index_of(tile.address.row)
  is_in(tile, columns, rows)
    and (row < down or (row == down and columns.index_of(tile.address.column) < across))
}

fn Tiles.find_by_lookup(self, columns: Span, rows: Span) -> List<TileIndex> {
  proved require @is_valid(), columns.size() <= contested, rows.size() <= contested
  claim never panics
  claim are_tiles_in(result, @all, columns, rows)

  var found = List<TileIndex>()
  for down in 0..Int(rows.size()) {
    invariant is_distinct(found) and every index: TileIndex {
      found.has(index) == (index < @all.size and is_before(@all[index], columns, rows, 0, down))
    }

    for across in 0..Int(columns.size()) {
      invariant is_distinct(found) and every index: TileIndex {
        found.has(index)
          == (index < @all.size and is_before(@all[index], columns, rows, across, down))
      }

      address = Address { column: columns.nth(across), row: rows.nth(down) }
      index = @at(address)
      if index != no_tile { found.push(index) }
    }
  }

  found
}

fn Tiles.find_by_scan(self, columns: Span, rows: Span) -> List<TileIndex> {
  proved require @all.size <= contested
  claim never panics
  claim are_tiles_in(result, @all, columns, rows)

  var found = List<TileIndex>()
  for done, tile in @all {
    if tile.size > 0 and columns.has(tile.address.column) and rows.has(tile.address.row) {
      found.push(TileIndex(done))
    }
  }

  found
}
