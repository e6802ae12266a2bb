// The grid's items, arranged by where they are. It's the roster's job to find one by its key.

import ./arena { Arena, Id }
import ./directory { TileIndex }
import ./inland { Inland }
import ./items { Items }
import ./layout { address_of, quarter_of, shift_for, spot_of }
import ./plane { Plane, Point }
import ./tile { Address, Member, Quarter, Spot, Tile, max_side, spot_at, x_of, y_of }
import ./tiles { Tiles }

// An item's tile, and which of that tile's items it is.
pub data Place { tile: TileIndex, slot: u32 }

pub type Points<K: Key + Owned + Copy> {
  pub readonly plane: Plane,
  pub readonly inland: Inland,
  // Spots are in units of 2^shift. It's 0 unless a tile is too wide for a spot to be exact.
  pub readonly shift: Int,
  pub readonly tiles: Tiles,
  pub readonly arena: Arena,
  pub readonly items: Items<K>,
  pub readonly occupied_cells: Size,
}

// Whether the tiles hold each item in its place, which suits its position, and hold nothing else.
pub spec fn Points.is_valid(self, places: Map<K, Place>) -> Bool {
  @plane.x.cell_size == @plane.y.cell_size
    and @inland == Inland.of(@plane)
    and @shift == shift_for(@plane.x.cell_size)
    and @items.keeps_positions == (@shift > 0)
    and @items.keys.size == places.size
    and @items.positions.size == (if @shift > 0 { places.size } else { 0 })
    and @tiles.is_valid()
    and @tiles.all.sum(tile => Int(tile.size)) == places.size
    and (every key, place in places { @holds(place, key) })
    and (every tile in @tiles.all { tile.cell_counts == @count_cells(tile) })
    and @occupied_cells == @tiles.all.sum(tile => tile.cell_counts.count(count => count > 0))
}

spec fn Points.holds(self, place: Place, key: K) -> Bool {
  tile = @tiles.all.get(place.tile) else return false
  place.slot < tile.size
    and @items.keys.get(@arena.ids[tile.start + place.slot]) is some(held)
    and held == key
    and @plane.is_wrapped(@position(place))
    and tile.address == address_of(@plane.cell_of(@position(place)))
    and @arena.spots[tile.start + place.slot]
      == spot_of(@plane, @shift, @position(place), tile.address)
}

fn Points.count_cells(self, tile: Tile) -> [u32; 4] {
  var counts = [u32(0); 4]
  for slot in 0..tile.size {
    counts[quarter_of(@plane.cell_of(@position_in(tile, slot)))] += 1
  }

  counts
}

pub fn Points.new(plane: Plane) -> Points<K> {
  shift = shift_for(plane.x.cell_size)
  Points {
    plane,
    inland: Inland.of(plane),
    shift,
    tiles: Tiles.new(),
    arena: Arena.new(),
    items: Items.new(keeps_positions: shift > 0),
    occupied_cells: 0,
  }
}

pub fn Points.has_exact_spots(self) -> Bool { @shift == 0 }

pub fn Points.position(self, place: Place) -> Point {
  @position_in(@tiles.all[place.tile], place.slot)
}

pub fn Points.position_in(self, tile: Tile, slot: Size) -> Point {
  if not @has_exact_spots() { return @items.positions[@arena.ids[tile.start + slot]] }
  spot = @arena.spots[tile.start + slot]
  layout.position_at(@plane, tile.address, spot, proof_only(tile.members[slot]))
}

// Adds an item at a wrapped position.
pub fn Points.insert(edit self, take key: K, position: Point) -> Place {
  id = @items.push(key, position)
  @settle(id, position)
}

// Removes an item, and updates the place of any other that this shifts.
pub fn Points.remove(edit self, place: Place, edit places: Map<K, Place>) {
  id = @vacate(place, edit places)
  @items.swap_remove(id)
  if @items.keys.get(id) is some(renumbered) {
    other = places[renumbered]
    @arena.set_id(edit @tiles.all, other.tile, other.slot, id)
  }
}

// Moves an item to a wrapped position in another tile, and returns its new place.
pub fn Points.move_between_tiles(
  edit self,
  place: Place,
  to: Point,
  edit places: Map<K, Place>,
) -> Place {
  id = @vacate(place, edit places)
  @items.set_position(id, to)
  @items.note_stray()
  @settle(id, to)
}

// Puts an item in the tile that a position is in.
fn Points.settle(edit self, id: Id, position: Point) -> Place {
  cell = @plane.cell_of(position)
  spot = spot_of(@plane, @shift, position, address_of(cell))
  index = @tiles.find_or_add(address_of(cell))
  quarter = quarter_of(cell)
  slot = @tiles.all[index].size
  @arena.push(edit @tiles.all, index, id, spot, proof_only(Member { id, spot, quarter, position }))
  @occupied_cells += Int(@tiles.all[index].enter(quarter))
  @tiles.note_change(index)
  Place { tile: index, slot }
}

// Takes an item out of its tile, and returns its id.
fn Points.vacate(edit self, place: Place, edit places: Map<K, Place>) -> Id {
  quarter = quarter_of(@plane.cell_of(@position(place)))
  id = @arena.swap_remove(edit @tiles.all, place.tile, place.slot)
  edit tile = @tiles.all[place.tile]
  @occupied_cells -= Int(tile.leave(quarter))
  if place.slot < tile.size {
    places[@items.keys[@arena.ids[tile.start + place.slot]]] = place
  }

  @tiles.note_change(place.tile)
  id
}

// Makes the usual move, which stays inside an inland cell, and returns false for any other.
pub inline fn Points.try_move_in_cell(edit self, place: Place, to: Point) -> Bool {
  if not @inland.has(to, 0) { return false }
  cell_size = @inland.cell_size
  tile = @tiles.all[place.tile]

  // These wrap only for a tile that's near an end of Int, and are still large then.
  x = to.x -% tile.address.column *% (2 * cell_size)
  y = to.y -% tile.address.row *% (2 * cell_size)
  if not (0 <= x < 2 * cell_size and 0 <= y < 2 * cell_size) { return false }

  // A sign that changes means that the item has crossed the middle of its tile.
  edit spot = @arena.spots[tile.start + place.slot]
  crossed_x = (x - cell_size) ^ (x_of(spot) - cell_size)
  crossed_y = (y - cell_size) ^ (y_of(spot) - cell_size)
  if (crossed_x | crossed_y) < 0 { return false }
  spot = spot_at(x, y)

  // The next query is often around this item, and then needs its key.
  @items.keys.prefetch(@arena.ids[tile.start + place.slot])
  true
}

// Moves an item to a wrapped position if that's in the same tile, and otherwise returns false.
pub fn Points.try_move_in_tile(edit self, place: Place, to: Point) -> Bool {
  cell = @plane.cell_of(to)
  if address_of(cell) != @tiles.all[place.tile].address { return false }
  old_quarter = quarter_of(@plane.cell_of(@position(place)))
  spot = spot_of(@plane, @shift, to, address_of(cell))
  edit tile = @tiles.all[place.tile]
  @occupied_cells -= Int(tile.leave(old_quarter))
  @occupied_cells += Int(tile.enter(quarter_of(cell)))
  @arena.spots[tile.start + place.slot] = spot
  if @items.keeps_positions { @items.set_position(@arena.ids[tile.start + place.slot], to) }
  true
}

// Does whatever upkeep the changes so far have paid for. That may renumber the tiles in `places`.
pub fn Points.tidy(edit self, edit places: Map<K, Place>) {
  if @arena.is_wasteful(places.size, @tiles.size()) {
    @arena.pack(edit @tiles.all)
    @tiles.note_packing()
  }

  if @items.are_scattered() {
    order = arena.in_arena_order(@tiles.all)
    before: ProofOnly<Arena> = proof_only(@arena)
    count = @arena.gather_ids(@tiles.all, order)
    @items.renumber(edit @arena.ids[..count])
    @arena.deal_ids(edit @tiles.all, order, before)
  }

  if @tiles.is_wasteful(places.size) {
    new_indexes = @tiles.compact()
    for _, edit place in places { place.tile = new_indexes[place.tile] }
  }
}
