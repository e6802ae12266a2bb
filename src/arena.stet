// Holds the items of all the tiles, each tile's in one run of entries. A tile that outgrows its run
// gets a new one at the end, and the gaps are closed now and then.

import ./high_water { HighWater }
import ./tile { Spot, Tile }

// How many entries a query reads at once. It may start at any of them.
pub const lanes = 8

// An item's number, from 0 with no gaps. A Map can't hold more keys than this can count.
pub type Id = u32

// An entry is a spot and an id. Both lists go on for `lanes` past the last entry.
pub type Arena { pub spots: List<Spot>, pub ids: List<Id>, pub readonly high_water: HighWater }

pub fn Arena.new() -> Arena {
  Arena { spots: List.filled(lanes, 0), ids: List.filled(lanes, 0), high_water: HighWater() }
}

pub fn Arena.size(self) -> Int { @spots.size - lanes }

// Whether the tiles' runs are inside the arena, and apart.
pub fn Arena.fits(self, tiles: [Tile]) -> Bool {
  var end: Size = 0
  for tile in tiles.sorted_by(tile => (tile.start, tile.room)) {
    if tile.start < end or tile.size > tile.room { return false }
    end = tile.start + tile.room
  }

  end <= @size() and @ids.size == @spots.size
}

// Adds an item to the end of a tile.
pub fn Arena.push(edit self, edit tile: Tile, id: Id, spot: Spot) {
  if tile.size == tile.room { @enlarge(edit tile) }
  @spots[tile.start + tile.size] = spot
  @ids[tile.start + tile.size] = id
  tile.size += 1
}

// Takes an item out of a tile and returns its id. The tile's last item fills the gap.
pub fn Arena.swap_remove(edit self, edit tile: Tile, slot: u32) -> Id {
  id = @ids[tile.start + slot]
  tile.size -= 1
  @spots[tile.start + slot] = @spots[tile.start + tile.size]
  @ids[tile.start + slot] = @ids[tile.start + tile.size]
  id
}

fn Arena.enlarge(edit self, edit tile: Tile) {
  start = @size()
  tile.room = tile.size.saturating_add(tile.size / 4 + 2)
  @spots.grow_by(tile.room, 0)
  @ids.grow_by(tile.room, 0)
  @move_run(edit tile, start)
}

fn Arena.move_run(edit self, edit tile: Tile, start: Size) {
  @spots.copy_items(tile.start, start, tile.size)
  @ids.copy_items(tile.start, start, tile.size)
  tile.start = start
}

// The most room that `pack` leaves a tile. It keeps some spare, or a crowded tile could be moved
// again after just one more item.
fn packed_room(size: Size) -> Int { size + size / 8 + 1 }

// Whether packing would free a fifth of the arena, which is enough to pay for it.
pub fn Arena.is_wasteful(self, item_count: Size, tile_count: Size) -> Bool {
  packed = packed_room(item_count) + tile_count
  @size() > packed + packed / 4 + 32
}

// Closes the gaps between the runs, and takes back the room that tiles have stopped using.
pub fn Arena.pack(edit self, edit tiles: [Tile]) {
  var end: Size = 0
  for index in in_arena_order(tiles) {
    edit tile = tiles[index]
    @move_run(edit tile, end)
    tile.room = if tile.size == 0 { 0 } else { u32(min(Int(tile.room), packed_room(tile.size))) }
    end += tile.room
  }

  is_drained = @high_water.note_drop(@size(), end)
  @spots.truncate(end + lanes)
  @ids.truncate(end + lanes)
  if is_drained {
    @spots.shrink_to_fit()
    @ids.shrink_to_fit()
  }
}

// Numbers the items afresh, in the order of their entries. `reorder` is given the old id for each
// new one, and may overwrite them. That list is made at the front of `ids`, so it takes no memory.
pub fn Arena.renumber(edit self, tiles: [Tile], reorder: fn(edit [Id])) {
  order = in_arena_order(tiles)
  var count: Size = 0
  for index in order {
    @ids.copy_items(tiles[index].start, count, tiles[index].size)
    count += tiles[index].size
  }

  reorder(edit @ids[..count])

  var next: Id = 0
  for index in order {
    tile = tiles[index]
    for edit id in @ids[tile.start..tile.start + tile.size] {
      id = next
      next += 1
    }
  }
}

fn in_arena_order(tiles: [Tile]) -> List<u32> {
  var order = List.filled_by(tiles.size, index => u32(index))
  order.sort_by_int(index => tiles[index].start)
  order
}
