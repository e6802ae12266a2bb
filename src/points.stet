// The grid apart from its keys: where each item is, by its id. The ids run from 0 with no gaps.

import hint
import ./axis { Length }
import ./directory { TileIndex }
import ./high_water { HighWater }
import ./inland { Inland }
import ./plane { Cell, Plane, Point }
import ./tile { Address, Id, Quarter, Spot, Tile, lanes, max_side, spot_at, x_of, y_of }
import ./tiles { Tiles }

data Place { tile: TileIndex, slot: u32 }

pub type Points {
  pub readonly plane: Plane,
  pub readonly inland: Inland,
  // Spots are in units of 2^shift. It's 0 unless a tile is too wide for a spot to be exact.
  pub readonly shift: Int,
  pub readonly tiles: Tiles,
  pub readonly occupied_cells: Size,
  places: List<Place>,
  // Each item's position if spots are rounded, and otherwise empty.
  positions: List<Point>,
  high_water: HighWater,
}

// Whether the tiles hold `count` items, each where its place and its position say, and nothing
// else.
pub spec fn Points.is_valid(self, count: Size) -> Bool {
  @plane.x.cell_size == @plane.y.cell_size
    and @inland == Inland.of(@plane)
    and @shift == shift_for(@plane.x.cell_size)
    and @places.size == count
    and @positions.size == (if @has_exact_spots() { 0 } else { count })
    and @tiles.is_valid()
    and @tiles.all.sum(tile => Int(tile.size)) == count
    and (every id in 0..count { @is_in_place(Id(id)) })
    and (every tile in @tiles.all { tile.is_valid(@quarters_in(tile)) })
    and @occupied_cells == @tiles.all.sum(tile => Set.of(@quarters_in(tile)).size)
}

spec fn Points.is_in_place(self, id: Id) -> Bool {
  place = @places[id]
  tile = @tiles.all.get(place.tile) else return false
  place.slot < tile.size <= tile.blocks.size * lanes
    and tile.id(place.slot) == id
    and @plane.is_wrapped(@position(id))
    and tile.address == address_of(@plane.cell_of(@position(id)))
    and tile.spot(place.slot) == @spot_of(@position(id), tile.address)
}

fn Points.quarters_in(self, tile: Tile) -> List<Int> {
  List.filled_by(tile.size, slot => quarter_of(@plane.cell_of(@position_in(tile, u32(slot)))))
}

// Once spots are rounded, they may as well be coarse enough for a radius of many cells to fit.
fn shift_for(cell_size: Length) -> Int {
  if cell_size <= max_side / 2 { 0 } else { u64(cell_size).bit_width() - 9 }
}

pub fn Points.new(plane: Plane) -> Points {
  shift = shift_for(plane.x.cell_size)
  Points {
    plane,
    inland: Inland.of(plane),
    shift,
    tiles: Tiles.new(),
    occupied_cells: 0,
    places: [],
    positions: [],
    high_water: HighWater(),
  }
}

pub fn Points.has_exact_spots(self) -> Bool { @shift == 0 }

pub fn Points.position(self, id: Id) -> Point {
  place = @places[id]
  @position_in(@tiles.all[place.tile], place.slot)
}

pub fn Points.position_in(self, tile: Tile, slot: u32) -> Point {
  if not @has_exact_spots() { return @positions[tile.id(slot)] }
  spot = tile.spot(slot)
  Point {
    x: Int(@plane.x.tile_start(tile.address.column) + x_of(spot)),
    y: Int(@plane.y.tile_start(tile.address.row) + y_of(spot)),
  }
}

// Adds an item at a wrapped position, with the next id.
pub fn Points.push(edit self, position: Point) {
  place = @settle(Id(@places.size), position)
  @places.push(place)
  if not @has_exact_spots() { @positions.push(position) }
}

// Moves an item to a position that may not be wrapped yet.
pub inline fn Points.move(edit self, id: Id, to: Point) {
  if not @try_nudge(id, to) { @relocate(id, @plane.wrap(to)) }
}

// Makes the usual move, which stays inside an inland cell, and returns false for any other.
inline fn Points.try_nudge(edit self, id: Id, to: Point) -> Bool {
  if not @inland.has(to, 0) { return false }
  place = @places[id]
  cell_size = @inland.cell_size
  edit tile = @tiles.all[place.tile]

  // These wrap only for a tile that's near an end of Int, and are still large then.
  x = to.x -% tile.address.column *% (2 * cell_size)
  y = to.y -% tile.address.row *% (2 * cell_size)
  if not (0 <= x < 2 * cell_size and 0 <= y < 2 * cell_size) { return false }

  // A sign that changes means that the item has crossed the middle of its tile.
  spot = tile.spot(place.slot)
  crossed_x = (x - cell_size) ^ (x_of(spot) - cell_size)
  crossed_y = (y - cell_size) ^ (y_of(spot) - cell_size)
  if (crossed_x | crossed_y) < 0 { return false }
  tile.set_spot(place.slot, spot_at(x, y))
  true
}

fn Points.relocate(edit self, id: Id, to: Point) {
  hint.no_inline()
  place = @places[id]
  old_cell = @plane.cell_of(@position(id))
  new_cell = @plane.cell_of(to)
  if not @has_exact_spots() { @positions[id] = to }
  if address_of(new_cell) != address_of(old_cell) {
    @vacate(place, old_cell)
    @places[id] = @settle(id, to)
    @tidy()
    return
  }

  spot = @spot_of(to, address_of(new_cell))
  edit tile = @tiles.all[place.tile]
  tile.set_spot(place.slot, spot)
  @occupied_cells -= Int(tile.leave(quarter_of(old_cell)))
  @occupied_cells += Int(tile.enter(quarter_of(new_cell)))
}

// Removes an item and returns where it was. The last item takes over its id.
pub fn Points.swap_remove(edit self, id: Id) -> Point {
  position = @position(id)
  @vacate(@places[id], @plane.cell_of(position))
  @places.swap_remove(id)
  if not @has_exact_spots() { @positions.swap_remove(id) }
  if @places.get(id) is some(place) { @tiles.all[place.tile].set_id(place.slot, id) }
  if @high_water.note_removal(@places.size) {
    @places.shrink_to_fit()
    @positions.shrink_to_fit()
  }

  @tidy()
  position
}

// Puts an item in the tile that a position is in.
fn Points.settle(edit self, id: Id, position: Point) -> Place {
  cell = @plane.cell_of(position)
  spot = @spot_of(position, address_of(cell))
  index = @tiles.find_or_add(address_of(cell))
  edit tile = @tiles.all[index]
  @occupied_cells += Int(tile.enter(quarter_of(cell)))
  Place { tile: index, slot: tile.push(id, spot) }
}

// Takes an item out of its tile.
fn Points.vacate(edit self, place: Place, cell: Cell) {
  edit tile = @tiles.all[place.tile]
  @occupied_cells -= Int(tile.leave(quarter_of(cell)))
  @places[tile.swap_remove(place.slot)].slot = place.slot
  if tile.size == 0 { @tiles.drop(place.tile) }
}

// Gives memory back if most tiles have been dropped.
fn Points.tidy(edit self) {
  if not @tiles.is_wasteful(@places.size) { return }
  @tiles.compact()
  for index, tile in @tiles.all {
    for slot in 0..tile.size { @places[tile.id(u32(slot))].tile = TileIndex(index) }
  }
}

fn Points.spot_of(self, position: Point, address: Address) -> Spot {
  x = position.x - @plane.x.tile_start(address.column)
  y = position.y - @plane.y.tile_start(address.row)
  spot_at(Int(x >> @shift), Int(y >> @shift))
}

fn address_of(cell: Cell) -> Address { Address { column: cell.column >> 1, row: cell.row >> 1 } }
fn quarter_of(cell: Cell) -> Quarter { (cell.column & 1) + 2 * (cell.row & 1) }
