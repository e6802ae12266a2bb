// What it means for the tiles to have counted their members, and the changes that keep that so.

import ../directory { TileIndex }
import ../layout { belongs }
import ../plane { Plane }
import ../tile { Address, Member, Tile, population }
import ../tiles { has_compacted, has_opened }

// Whether all of a tile's members belong there, and it has counted them.
pub spec fn is_consistent(tile: Tile, plane: Plane, shift: Int) -> Bool {
  opaque

  claim if result {
    tile.size == tile.members.size and (tile.size > 0 or tile.cell_counts == [0; 4])
  }

  tile.size == tile.members.size
    and (every member in tile.members { belongs(member, plane, shift, tile.address) })
    and every quarter in 0..4 { tile.cell_counts[quarter] == count_in(tile.members, quarter) }
}

spec fn count_in(members: [Member], quarter: Int) -> Int {
  members.count(member => member.quarter == quarter)
}

pub spec fn are_consistent(tiles: [Tile], plane: Plane, shift: Int) -> Bool {
  every tile in tiles { is_consistent(tile, plane, shift) }
}

// How many cells of some tiles hold an item.
pub spec fn cells_in_use(tiles: [Tile]) -> Int {
  claim 0 <= result <= 4 * tiles.size

  tiles.sum(tile => cells_used_by(tile))
}

pub spec fn cells_used_by(tile: Tile) -> Int {
  claim 0 <= result <= 4

  counts = tile.cell_counts
  Int(counts[0] > 0) + Int(counts[1] > 0) + Int(counts[2] > 0) + Int(counts[3] > 0)
}

// Whether two tiles differ only in where their runs are, and in their members' ids.
pub spec fn are_alike(a: Tile, b: Tile) -> Bool {
  a.address == b.address
    and a.size == b.size
    and a.cell_counts == b.cell_counts
    and a.members.size == b.members.size
    and every slot, member in a.members { member == Member { ..b.members[slot], id: member.id } }
}

pub proof fn alike_tiles_stay_consistent(tiles: [Tile], before: [Tile], plane: Plane, shift: Int) {
  require are_consistent(before, plane, shift), tiles.size == before.size
  require every index, tile in tiles { are_alike(tile, before[index]) }
  claim are_consistent(tiles, plane, shift)
  claim population(tiles) == population(before) and cells_in_use(tiles) == cells_in_use(before)
}

pub proof fn member_is_counted(tile: Tile, plane: Plane, shift: Int, slot: Int) {
  require is_consistent(tile, plane, shift), 0 <= slot < tile.size
  claim belongs(tile.members[slot], plane, shift, tile.address)
  claim 0 < tile.cell_counts[tile.members[slot].quarter]
  claim every quarter in 0..4 { tile.cell_counts[quarter] <= tile.size }
}

// Stands for the quarter that a new item leaves, or that a departing one enters.
const no_quarter = -1

// Whether a tile has counted one item out of a quarter and one into another.
pub spec fn has_counted(tile: Tile, before: Tile, left: Int, entered: Int) -> Bool {
  tile.address == before.address and tile.size == tile.members.size and every quarter in 0..4 {
    tile.cell_counts[quarter]
      == before.cell_counts[quarter] - Int(quarter == left) + Int(quarter == entered)
  }
}

pub proof fn entering(tile: Tile, before: Tile, plane: Plane, shift: Int, member: Member) {
  require is_consistent(before, plane, shift), belongs(member, plane, shift, before.address)
  require tile.members == before.members + [member],
    has_counted(tile, before, no_quarter, member.quarter)
  claim is_consistent(tile, plane, shift)
}

pub proof fn leaving(tile: Tile, before: Tile, plane: Plane, shift: Int, slot: Int) {
  require is_consistent(before, plane, shift), 0 <= slot < before.size
  require tile.members == before.members.swap_removed(slot)
  require has_counted(tile, before, before.members[slot].quarter, no_quarter)
  claim is_consistent(tile, plane, shift)
}

pub proof fn replacing(
  tile: Tile,
  before: Tile,
  plane: Plane,
  shift: Int,
  slot: Int,
  member: Member,
) {
  require is_consistent(before, plane, shift), 0 <= slot < before.size
  require belongs(member, plane, shift, before.address)
  require tile.members == before.members.with_item_at(slot, member)
  require has_counted(tile, before, before.members[slot].quarter, member.quarter)
  claim is_consistent(tile, plane, shift)
}

pub proof fn opening(
  tiles: [Tile],
  before: [Tile],
  plane: Plane,
  shift: Int,
  index: Int,
  address: Address,
) {
  require are_consistent(before, plane, shift), has_opened(tiles, before, index, address)
  claim are_consistent(tiles, plane, shift)
  claim population(tiles) == population(before) and cells_in_use(tiles) == cells_in_use(before)
  claim every quarter in 0..4 {
    tiles[index].cell_counts[quarter] <= tiles[index].size <= population(tiles)
  }
}

pub proof fn changing_one(tiles: [Tile], before: [Tile], plane: Plane, shift: Int, index: Int) {
  require are_consistent(before, plane, shift), 0 <= index < before.size == tiles.size
  require tiles == before.with_item_at(index, tiles[index]),
    is_consistent(tiles[index], plane, shift)
  claim are_consistent(tiles, plane, shift)
  claim population(tiles) == population(before) - before[index].size + tiles[index].size
  claim cells_in_use(tiles)
    == cells_in_use(before) - cells_used_by(before[index]) + cells_used_by(tiles[index])
}

pub proof fn compacting(
  tiles: [Tile],
  before: [Tile],
  plane: Plane,
  shift: Int,
  new_indexes: [TileIndex],
) {
  require are_consistent(before, plane, shift),
    has_compacted(tiles, before, new_indexes, before.size)
  require before[0].size == 0
  claim are_consistent(tiles, plane, shift)
  claim population(tiles) == population(before) and cells_in_use(tiles) == cells_in_use(before)

  prove every tile in before { tile.size > 0 or cells_used_by(tile) == 0 }
}
