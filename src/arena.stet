// Holds the items of all the tiles, each tile's in one run of entries. A tile that outgrows its run
// gets a new one at the end, and the gaps are closed now and then.

part proofs/arena

import ./high_water { HighWater }
import ./proofs/counting { are_alike }
import ./tile { Member, Spot, Tile, population }

// How many entries a query reads at once. It may start at any of them.
pub const lanes = 8

// An item's number, from 0 with no gaps. A Map can't hold more keys than this can count.
pub type Id = u32

// An entry is a spot and an id. Both lists go on for `lanes` past the last entry.
pub type Arena { pub spots: List<Spot>, pub ids: List<Id>, pub readonly high_water: HighWater }

pub fn Arena.new() -> Arena {
  claim result.stores([])

  Arena { spots: List.filled(lanes, 0), ids: List.filled(lanes, 0), high_water: HighWater() }
}

pub fn Arena.size(self) -> Int { @spots.size - lanes }

// Whether each tile has a run to itself, which holds its members.
pub spec fn Arena.stores(self, tiles: [Tile]) -> Bool {
  @ids.size == @spots.size >= lanes
    and (every tile in tiles { @holds(tile) })
    and are_all_apart(tiles)
}

pub spec fn Arena.holds(self, tile: Tile) -> Bool {
  tile.members.size == tile.size <= tile.room
    and tile.start + tile.room + lanes <= @spots.size
    and @ids.size == @spots.size
    and every slot, member in tile.members {
      @ids[tile.start + slot] == member.id and @spots[tile.start + slot] == member.spot
    }
}

spec fn are_all_apart(tiles: [Tile]) -> Bool {
  every i, a in tiles {
    every j, b in tiles { i == j or are_apart(a, b) }
  }
}

spec fn are_apart(a: Tile, b: Tile) -> Bool {
  a.room == 0 or b.room == 0 or a.start + a.room <= b.start or b.start + b.room <= a.start
}

// Whether some tiles are as they were, but for one's members and where its run is.
spec fn has_new_members(tiles: [Tile], before: [Tile], index: Int, members: [Member]) -> Bool {
  0 <= index < tiles.size == before.size
    and tiles == before.with_item_at(index, tiles[index])
    and tiles[index].address == before[index].address
    and tiles[index].cell_counts == before[index].cell_counts
    and tiles[index].members == members
}

// Adds an item to the end of a tile.
internal fn Arena.push(
  edit self,
  edit tiles: [Tile],
  index: Size,
  id: Id,
  spot: Spot,
  member: ProofOnly<Member>,
) {
  proved require @stores(tiles), index < tiles.size, tiles[index].size < u32.max_value()
  proved require member.id == id, member.spot == spot
  claim never panics
  claim @stores(tiles)
  claim has_new_members(tiles, old tiles, index, (old tiles)[index].members + [member])

  if tiles[index].size == tiles[index].room { @enlarge(edit tiles, index) }
  edit tile = tiles[index]
  @spots[tile.start + tile.size] = spot
  @ids[tile.start + tile.size] = id
  tile.size += 1
  tile.members = proof_only(tile.members + [member])
}

// Takes an item out of a tile and returns its id. The tile's last item fills the gap.
internal fn Arena.swap_remove(edit self, edit tiles: [Tile], index: Size, slot: u32) -> Id {
  proved require @stores(tiles), index < tiles.size, slot < tiles[index].members.size
  claim never panics
  claim @stores(tiles) and result == (old tiles)[index].members[slot].id
  claim has_new_members(tiles, old tiles, index, (old tiles)[index].members.swap_removed(slot))

  edit tile = tiles[index]
  id = @ids[tile.start + slot]
  tile.size -= 1
  @spots[tile.start + slot] = @spots[tile.start + tile.size]
  @ids[tile.start + slot] = @ids[tile.start + tile.size]
  tile.members = proof_only(tile.members.swap_removed(slot))
  id
}

// Gives an item another id.
internal fn Arena.set_id(edit self, edit tiles: [Tile], index: Size, slot: u32, id: Id) {
  spec members = (old tiles)[index].members
  proved require @stores(tiles), index < tiles.size, slot < members.size
  claim never panics
  claim @stores(tiles) and tiles[index].start == (old tiles)[index].start
  claim has_new_members(tiles, old tiles, index, members.with_item_at(slot, Member {
    ..members[slot],
    id,
  }))

  edit tile = tiles[index]
  @ids[tile.start + slot] = id
  tile.members = proof_only(members.with_item_at(slot, Member { ..members[slot], id }))
}

fn Arena.enlarge(edit self, edit tiles: [Tile], index: Size) {
  proved require @stores(tiles), index < tiles.size, tiles[index].size < u32.max_value()
  claim never panics
  claim @stores(tiles) and tiles[index].size < tiles[index].room
  claim has_new_members(tiles, old tiles, index, (old tiles)[index].members)

  edit tile = tiles[index]
  start = @size()
  room = tile.size.saturating_add(tile.size / 4 + 2)
  @spots.grow_by(room, 0)
  @ids.grow_by(room, 0)
  @move_run(edit tile, start, room)
}

// Moves a tile's items to a new run, which may overlap its old one.
fn Arena.move_run(edit self, edit tile: Tile, start: Size, room: u32) {
  proved require @holds(tile), tile.size <= room, start + room + lanes <= @spots.size
  claim never panics
  claim tile == Tile { ..old tile, start, room } and @holds(tile)
  claim @spots.size == old @spots.size
  claim every other: Tile {
    if (old self).holds(other) and are_apart(other, tile) { @holds(other) }
  }

  @spots.copy_items(tile.start, start, tile.size)
  @ids.copy_items(tile.start, start, tile.size)
  tile.start = start
  tile.room = room
}

// The most room that `pack` leaves a tile. It keeps some spare, or a crowded tile could be moved
// again after just one more item.
fn packed_room(size: Size) -> Int { size + size / 8 + 1 }

// Whether packing would free a fifth of the arena, which is enough to pay for it.
pub fn Arena.is_wasteful(self, item_count: Size, tile_count: Size) -> Bool {
  packed = packed_room(item_count) + tile_count
  @size() > packed + packed / 4 + 32
}

// Closes the gaps between the runs, and takes back the room that tiles have stopped using.
internal fn Arena.pack(edit self, edit tiles: [Tile]) {
  proved require @stores(tiles), tiles.size <= u32.max_value()
  claim never panics
  claim @stores(tiles) and tiles.size == old tiles.size
  claim every index, tile in tiles { tile.is_moved((old tiles)[index]) }
  claim @size() <= 2 * population(old tiles)

  order = in_arena_order(tiles)
  var end: Size = 0
  for done, index in order {
    invariant @stores(tiles) and tiles.size == order.size and end + lanes <= @spots.size
    invariant end <= 2 * items_before(old tiles, order, done)
    invariant every k in 0..done { tiles[order[k]].start + tiles[order[k]].room <= end }
    invariant every k in done..order.size {
      tiles[order[k]] == (old tiles)[order[k]]
        and (tiles[order[k]].room == 0 or end <= tiles[order[k]].start)
    }

    edit tile = tiles[index]
    room = if tile.size == 0 { 0 } else { u32(min(Int(tile.room), packed_room(tile.size))) }
    @move_run(edit tile, end, room)
    end += room
  }

  is_drained = @high_water.note_drop(@size(), end)
  @spots.truncate(end + lanes)
  @ids.truncate(end + lanes)
  if is_drained {
    @spots.shrink_to_fit()
    @ids.shrink_to_fit()
  }
}

// The first half of numbering the items afresh, in the order of their entries. It lists their ids
// at the front of `ids`, where they take no more memory, and returns how many there are.
internal fn Arena.gather_ids(edit self, tiles: [Tile], order: [u32]) -> Size {
  proved require @stores(tiles), is_arena_order(order, tiles)
  claim never panics
  claim result == items_before(tiles, order, order.size) and result <= @ids.size
  claim @spots == old @spots and @ids.size == old @ids.size
  claim has_gathered(@ids[..result], tiles, order, order.size)

  var count: Size = 0
  for done, index in order {
    // The list only overwrites entries that have been gathered already, or that no tile has.
    invariant has_gathered(@ids[..count], tiles, order, done)
    invariant count == items_before(tiles, order, done) and count <= @ids.size == old @ids.size
    invariant every k in done..order.size {
      tiles[order[k]].room == 0 or count <= tiles[order[k]].start
    }

    invariant every entry in count..@ids.size { @ids[entry] == (old @ids)[entry] }

    @ids.copy_items(tiles[index].start, count, tiles[index].size)
    count += tiles[index].size
  }

  count
}

// How many items are in the first few tiles of an order.
spec fn items_before(tiles: [Tile], order: [u32], done: Int) -> Int {
  require 0 <= done <= order.size
  claim result >= 0

  order[..done].sum(index => if index < tiles.size { Int(tiles[index].size) } else { 0 })
}

// Whether a list starts with the ids of the first few tiles of an order.
spec fn has_gathered(ids: [Id], tiles: [Tile], order: [u32], done: Int) -> Bool {
  require 0 <= done <= order.size, every index in order { index < tiles.size }

  every k in 0..done {
    every slot, member in tiles[order[k]].members {
      ids.get(items_before(tiles, order, k) + slot) == member.id
    }
  }
}

// The second half, which gives each item the position in that list as its id.
internal fn Arena.deal_ids(edit self, edit tiles: [Tile], order: [u32], before: ProofOnly<Arena>) {
  proved require before.stores(tiles), is_arena_order(order, tiles)
  proved require @spots == before.spots, @ids.size == before.ids.size
  proved require items_before(tiles, order, order.size) <= u32.max_value()
  claim never panics
  claim @stores(tiles) and tiles.size == old tiles.size
  claim every k, index in order {
    tiles[index] == renumbered((old tiles)[index], items_before(old tiles, order, k))
  }

  var next: Id = 0
  for done, index in order {
    invariant next == items_before(old tiles, order, done)
    invariant tiles.size == order.size and @ids.size == @spots.size
    invariant every k in done..order.size { tiles[order[k]] == (old tiles)[order[k]] }
    invariant every k in 0..done {
      tiles[order[k]] == renumbered((old tiles)[order[k]], items_before(old tiles, order, k))
        and @holds(tiles[order[k]])
    }

    prove items_before(old tiles, order, done + 1) <= items_before(old tiles, order, order.size)
    edit tile = tiles[index]
    @number_run(edit tile, next)
    next += tile.size
  }
}

fn Arena.number_run(edit self, edit tile: Tile, first: Id) {
  proved require tile.start + tile.size <= @ids.size, first + tile.size <= u32.max_value()
  claim never panics
  claim tile == renumbered(old tile, first)
  claim @spots == old @spots and @ids.size == old @ids.size
  claim every entry, id in @ids {
    slot = entry - tile.start
    id == if 0 <= slot < tile.size { first + slot } else { (old @ids)[entry] }
  }

  for slot in 0..tile.size { @ids[tile.start + slot] = first + slot }
  tile.members = proof_only(renumbered(tile, first).members)
}

// The same tile, with consecutive ids.
pub spec fn renumbered(tile: Tile, first: Int) -> Tile {
  members = range_list(0, tile.members.size)
    .map(slot => { Member { ..tile.members[slot], id: Id.wrap(first + slot) } })

  Tile { ..tile, members }
}

// Whether a list has the index of each tile once, in the order of their runs.
spec fn is_arena_order(order: [u32], tiles: [Tile]) -> Bool {
  order.size == tiles.size
    and (every index in order { index < tiles.size })
    and (every index in 0..tiles.size {
      any listed in order { listed == index }
    })
    and every j in 0..order.size {
      every i in 0..j {
        order[i] != order[j] and tiles[order[i]].start <= tiles[order[j]].start
      }
    }
}

internal fn in_arena_order(tiles: [Tile]) -> List<u32> {
  proved require tiles.size <= u32.max_value()
  claim never panics
  claim is_arena_order(result, tiles)
  claim items_before(tiles, result, result.size) == population(tiles)

  var order = List.filled_by(tiles.size, index => u32(index))
  order.sort_by_int(index => tiles[index].start)
  order
}
