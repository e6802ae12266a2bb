// How a position becomes a tile, a quarter of that tile and a spot.

import ./axis { Axis, Length }
import ./directory { TileIndex }
import ./plane { Cell, Plane, Point }
import ./tile { Address, Member, Quarter, Spot, Tile, max_side, population, spot_at, x_of, y_of }
import ./tiles { has_compacted, has_opened }

// Once spots are rounded, they may as well be coarse enough for a radius of many cells to fit.
pub fn shift_for(cell_size: Length) -> Int {
  claim never panics
  claim is_shift_for(result, cell_size)

  if cell_size <= max_side / 2 { 0 } else { u64(cell_size).bit_width() - 9 }
}

pub spec fn is_shift_for(shift: Int, cell_size: Length) -> Bool {
  if cell_size <= max_side / 2 { shift == 0 } else { 0 < shift <= 54 and cell_size < 512 << shift }
}

// Whether a plane has square cells, and spots in units of 2^shift fit its tiles.
pub spec fn has_shift(plane: Plane, shift: Int) -> Bool {
  plane.x.cell_size == plane.y.cell_size and is_shift_for(shift, plane.x.cell_size)
}

pub fn address_of(cell: Cell) -> Address {
  Address { column: cell.column >> 1, row: cell.row >> 1 }
}

pub fn quarter_of(cell: Cell) -> Quarter { (cell.column & 1) + 2 * (cell.row & 1) }

pub spec fn is_address_of(address: Address, plane: Plane, position: Point) -> Bool {
  address.column == plane.x.tile_of(position.x) and address.row == plane.y.tile_of(position.y)
}

spec fn quarter_at(plane: Plane, position: Point) -> Int {
  Int(plane.x.in_tile(position.x) >= plane.x.cell_size)
    + 2 * Int(plane.y.in_tile(position.y) >= plane.y.cell_size)
}

pub proof fn cell_gives_tile(plane: Plane, position: Point) {
  claim is_address_of(address_of(plane.cell_of(position)), plane, position)
  claim quarter_of(plane.cell_of(position)) == quarter_at(plane, position)

  axis.tiles_are_pairs_of_cells(plane.x, position.x)
}

// Returns the spot of a position that's in the tile at an address.
internal fn spot_of(plane: Plane, shift: Int, position: Point, address: Address) -> Spot {
  proved require has_shift(plane, shift), is_address_of(address, plane, position)
  claim never panics
  claim is_spot_of(result, plane, shift, position)

  spot_at(
    units_into(plane.x, shift, position.x, address.column),
    units_into(plane.y, shift, position.y, address.row),
  )
}

inline fn units_into(axis: Axis, shift: Int, coordinate: Int, tile: Int) -> Int {
  proved require is_shift_for(shift, axis.cell_size), tile == axis.tile_of(coordinate)
  claim never panics
  claim result == axis.in_tile(coordinate) >> shift and 0 <= result < max_side

  // A tile may be wider than an Int can measure, but not than a u64 can.
  Int(u64(coordinate - axis.tile_start(tile)) >> shift)
}

pub spec fn is_spot_of(spot: Spot, plane: Plane, shift: Int, position: Point) -> Bool {
  0 <= shift < 64
    and x_of(spot) == plane.x.in_tile(position.x) >> shift
    and y_of(spot) == plane.y.in_tile(position.y) >> shift
    and x_of(spot) < max_side
    and y_of(spot) < max_side
}

// Returns the position that an exact spot stands for.
internal inline fn position_at(
  plane: Plane,
  address: Address,
  spot: Spot,
  member: ProofOnly<Member>,
) -> Point {
  proved require belongs(member, plane, 0, address), spot == member.spot
  claim never panics
  claim result == member.position

  Point {
    x: Int(plane.x.tile_start(address.column) + x_of(spot)),
    y: Int(plane.y.tile_start(address.row) + y_of(spot)),
  }
}

// Whether a member is in the tile, the quarter and the spot that its position calls for.
pub spec fn belongs(member: Member, plane: Plane, shift: Int, address: Address) -> Bool {
  opaque

  plane.is_wrapped(member.position)
    and is_address_of(address, plane, member.position)
    and member.quarter == quarter_at(plane, member.position)
    and is_spot_of(member.spot, plane, shift, member.position)
}

// Whether all of a tile's members belong there, and it has counted them.
pub spec fn is_consistent(tile: Tile, plane: Plane, shift: Int) -> Bool {
  opaque

  claim if result {
    tile.size == tile.members.size and (tile.size > 0 or tile.cell_counts == [0; 4])
  }

  tile.size == tile.members.size
    and (every member in tile.members { belongs(member, plane, shift, tile.address) })
    and every quarter in 0..4 { tile.cell_counts[quarter] == count_in(tile.members, quarter) }
}

spec fn count_in(members: [Member], quarter: Int) -> Int {
  members.count(member => member.quarter == quarter)
}

pub spec fn are_consistent(tiles: [Tile], plane: Plane, shift: Int) -> Bool {
  every tile in tiles { is_consistent(tile, plane, shift) }
}

// How many cells of some tiles hold an item.
pub spec fn cells_in_use(tiles: [Tile]) -> Int {
  claim 0 <= result <= 4 * tiles.size

  tiles.sum(tile => cells_used_by(tile))
}

pub spec fn cells_used_by(tile: Tile) -> Int {
  claim 0 <= result <= 4

  counts = tile.cell_counts
  Int(counts[0] > 0) + Int(counts[1] > 0) + Int(counts[2] > 0) + Int(counts[3] > 0)
}

// Whether two tiles differ only in where their runs are, and in their members' ids.
pub spec fn are_alike(a: Tile, b: Tile) -> Bool {
  a.address == b.address
    and a.size == b.size
    and a.cell_counts == b.cell_counts
    and a.members.size == b.members.size
    and every slot, member in a.members { member == Member { ..b.members[slot], id: member.id } }
}

pub proof fn alike_tiles_stay_consistent(tiles: [Tile], before: [Tile], plane: Plane, shift: Int) {
  require are_consistent(before, plane, shift), tiles.size == before.size
  require every index, tile in tiles { are_alike(tile, before[index]) }
  claim are_consistent(tiles, plane, shift)
  claim population(tiles) == population(before) and cells_in_use(tiles) == cells_in_use(before)
}

pub proof fn member_is_counted(tile: Tile, plane: Plane, shift: Int, slot: Int) {
  require is_consistent(tile, plane, shift), 0 <= slot < tile.size
  claim belongs(tile.members[slot], plane, shift, tile.address)
  claim 0 < tile.cell_counts[tile.members[slot].quarter]
  claim every quarter in 0..4 { tile.cell_counts[quarter] <= tile.size }
}

// Whether a tile has counted one item out of a quarter and one into another. Either may be -1.
pub spec fn has_counted(tile: Tile, before: Tile, left: Int, entered: Int) -> Bool {
  tile.address == before.address and tile.size == tile.members.size and every quarter in 0..4 {
    tile.cell_counts[quarter]
      == before.cell_counts[quarter] - Int(quarter == left) + Int(quarter == entered)
  }
}

pub proof fn entering(tile: Tile, before: Tile, plane: Plane, shift: Int, member: Member) {
  require is_consistent(before, plane, shift), belongs(member, plane, shift, before.address)
  require tile.members == before.members + [member], has_counted(tile, before, -1, member.quarter)
  claim is_consistent(tile, plane, shift)
}

pub proof fn leaving(tile: Tile, before: Tile, plane: Plane, shift: Int, slot: Int) {
  require is_consistent(before, plane, shift), 0 <= slot < before.size
  require tile.members == before.members.swap_removed(slot)
  require has_counted(tile, before, before.members[slot].quarter, -1)
  claim is_consistent(tile, plane, shift)
}

pub proof fn replacing(
  tile: Tile,
  before: Tile,
  plane: Plane,
  shift: Int,
  slot: Int,
  member: Member,
) {
  require is_consistent(before, plane, shift), 0 <= slot < before.size
  require belongs(member, plane, shift, before.address)
  require tile.members == before.members.with_item_at(slot, member)
  require has_counted(tile, before, before.members[slot].quarter, member.quarter)
  claim is_consistent(tile, plane, shift)
}

pub proof fn opening(
  tiles: [Tile],
  before: [Tile],
  plane: Plane,
  shift: Int,
  index: Int,
  address: Address,
) {
  require are_consistent(before, plane, shift), has_opened(tiles, before, index, address)
  claim are_consistent(tiles, plane, shift)
  claim population(tiles) == population(before) and cells_in_use(tiles) == cells_in_use(before)
  claim every quarter in 0..4 {
    tiles[index].cell_counts[quarter] <= tiles[index].size <= population(tiles)
  }
}

pub proof fn changing_one(tiles: [Tile], before: [Tile], plane: Plane, shift: Int, index: Int) {
  require are_consistent(before, plane, shift), 0 <= index < before.size == tiles.size
  require tiles == before.with_item_at(index, tiles[index]),
    is_consistent(tiles[index], plane, shift)
  claim are_consistent(tiles, plane, shift)
  claim population(tiles) == population(before) - before[index].size + tiles[index].size
  claim cells_in_use(tiles)
    == cells_in_use(before) - cells_used_by(before[index]) + cells_used_by(tiles[index])
}

pub proof fn compacting(
  tiles: [Tile],
  before: [Tile],
  plane: Plane,
  shift: Int,
  new_indexes: [TileIndex],
) {
  require are_consistent(before, plane, shift),
    has_compacted(tiles, before, new_indexes, before.size)
  require before[0].size == 0
  claim are_consistent(tiles, plane, shift)
  claim population(tiles) == population(before) and cells_in_use(tiles) == cells_in_use(before)

  prove every tile in before { tile.size > 0 or cells_used_by(tile) == 0 }
}

// If a coordinate near zero seems to be in an item's tile by wrapping arithmetic, it really is.
pub proof fn wrapping_is_harmless(axis: Axis, item: Int, coordinate: Int, measured: Int) {
  require axis.cell_size <= max_side / 2, Int.min_value() <= item <= Int.max_value()
  require -(1 << 50) <= coordinate <= 1 << 50, 0 <= measured < 2 * axis.cell_size
  require measured == coordinate -% axis.tile_of(item) *% (2 * axis.cell_size)
  claim axis.tile_of(coordinate) == axis.tile_of(item) and axis.in_tile(coordinate) == measured
}
