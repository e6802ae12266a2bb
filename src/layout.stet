// How a position becomes a tile, a quarter of that tile and a spot.

part proofs/layout

import ./axis { Axis, Length }
import ./plane { Cell, Plane, Point }
import ./tile { Address, Member, Quarter, Spot, max_side, spot_at, x_of, y_of }

// Once spots are rounded, they may as well be coarse enough for a radius of many cells to fit. This
// many bits make a cell from 256 to 512 units wide. So the sieve's largest radius reaches about 32
// cells or more, and the 3 units that it adds for rounding are only about a hundredth of a cell.
const rounded_cell_bits = 9

// Returns how many low bits of a position are left out of its spot.
pub fn shift_for(cell_size: Length) -> Int {
  claim never panics
  claim is_shift_for(result, cell_size)

  if cell_size <= max_side / 2 { 0 } else { u64(cell_size).bit_width() - rounded_cell_bits }
}

// Whether spots are exact where they can be, and a cell is otherwise under 512 units wide. A shift
// of 54 does that for the largest cell.
pub spec fn is_shift_for(shift: Int, cell_size: Length) -> Bool {
  if cell_size <= max_side / 2 { shift == 0 } else { 0 < shift <= 54 and cell_size < 512 << shift }
}

// Whether a plane has square cells, and spots in units of 2^shift fit its tiles.
pub spec fn has_shift(plane: Plane, shift: Int) -> Bool {
  plane.x.cell_size == plane.y.cell_size and is_shift_for(shift, plane.x.cell_size)
}

pub fn address_of(cell: Cell) -> Address {
  Address { column: cell.column >> 1, row: cell.row >> 1 }
}

pub fn quarter_of(cell: Cell) -> Quarter { (cell.column & 1) + 2 * (cell.row & 1) }

pub spec fn is_address_of(address: Address, plane: Plane, position: Point) -> Bool {
  address.column == plane.x.tile_of(position.x) and address.row == plane.y.tile_of(position.y)
}

spec fn quarter_at(plane: Plane, position: Point) -> Int {
  Int(plane.x.in_tile(position.x) >= plane.x.cell_size)
    + 2 * Int(plane.y.in_tile(position.y) >= plane.y.cell_size)
}

// Returns the spot of a position that's in the tile at an address.
internal fn spot_of(plane: Plane, shift: Int, position: Point, address: Address) -> Spot {
  proved require has_shift(plane, shift), is_address_of(address, plane, position)
  claim never panics
  claim is_spot_of(result, plane, shift, position)

  spot_at(
    units_into(plane.x, shift, position.x, address.column),
    units_into(plane.y, shift, position.y, address.row),
  )
}

inline fn units_into(axis: Axis, shift: Int, coordinate: Int, tile: Int) -> Int {
  proved require is_shift_for(shift, axis.cell_size), tile == axis.tile_of(coordinate)
  claim never panics
  claim result == axis.in_tile(coordinate) >> shift and 0 <= result < max_side

  // A tile may be wider than an Int can measure, but not than a u64 can.
  Int(u64(coordinate - axis.tile_start(tile)) >> shift)
}

pub spec fn is_spot_of(spot: Spot, plane: Plane, shift: Int, position: Point) -> Bool {
  0 <= shift < 64
    and x_of(spot) == plane.x.in_tile(position.x) >> shift
    and y_of(spot) == plane.y.in_tile(position.y) >> shift
    and x_of(spot) < max_side
    and y_of(spot) < max_side
}

// Returns the position that an exact spot stands for.
internal inline fn position_at(
  plane: Plane,
  address: Address,
  spot: Spot,
  member: ProofOnly<Member>,
) -> Point {
  proved require belongs(member, plane, 0, address), spot == member.spot
  claim never panics
  claim result == member.position

  Point {
    x: Int(plane.x.tile_start(address.column) + x_of(spot)),
    y: Int(plane.y.tile_start(address.row) + y_of(spot)),
  }
}

// Whether a member is in the tile, the quarter and the spot that its position calls for.
pub spec fn belongs(member: Member, plane: Plane, shift: Int, address: Address) -> Bool {
  opaque

  plane.is_wrapped(member.position)
    and is_address_of(address, plane, member.position)
    and member.quarter == quarter_at(plane, member.position)
    and is_spot_of(member.spot, plane, shift, member.position)
}
