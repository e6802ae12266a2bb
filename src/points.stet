// The grid's items, arranged by where they are. It's the roster's job to find one by its key.

part proofs/points

import ./arena { Arena, Id }
import ./directory { TileIndex }
import ./inland { CellSize, Inland }
import ./items { Items }
import ./layout { address_of, belongs, has_shift, quarter_of, shift_for, spot_of }
import ./plane { Plane, Point }
import ./proofs/counting { are_consistent, cells_in_use }
import ./proofs/indexing { has_place, is_indexed, member_at }
import ./tile { Member, Spot, Tile, max_side, population, spot_at, x_of, y_of }
import ./tiles { Tiles }

// Ids and tiles are numbered by u32s, and two of the tiles' numbers are taken.
pub const max_items = (1 << 32) - 2

// An item's tile, and which of that tile's items it is.
pub data Place { tile: TileIndex, slot: u32 }

pub type Points<K: Key + Owned + Copy> {
  pub readonly plane: Plane,
  pub readonly inland: Inland,
  // Spots are in units of 2^shift. It's 0 unless a tile is too wide for a spot to be exact.
  pub readonly shift: Int,
  pub readonly tiles: Tiles,
  pub readonly arena: Arena,
  pub readonly items: Items<K>,
  pub readonly occupied_cells: Size,
  // The place of each key, which is what the roster has to keep.
  pub readonly homes: ProofOnly<SpecMap<K, Place>>,
}

// Whether the tiles hold each item in its place, which suits its position, and hold nothing else.
pub spec fn Points.is_valid(self) -> Bool {
  @is_sound()
    and population(@tiles.all) == @items.keys.size
    and every key: K { @homes.has(key) == @items.model.has(key) }
}

// The same, while one item is in no tile.
spec fn Points.is_carrying(self, id: Id) -> Bool {
  @is_sound()
    and id < @items.keys.size
    and population(@tiles.all) == @items.keys.size - 1
    and every key: K {
      @homes.has(key) == (@items.model.has(key) and key != @items.keys[id])
    }
}

pub spec fn Points.is_sound(self) -> Bool {
  has_shift(@plane, @shift)
    and @inland == Inland.of(@plane)
    and @items.keeps_positions == (@shift > 0)
    and @items.keys.size <= max_items
    and @items.is_valid()
    and @tiles.is_valid()
    and @arena.stores(@tiles.all)
    and are_consistent(@tiles.all, @plane, @shift)
    and @occupied_cells == cells_in_use(@tiles.all)
    and is_indexed(@tiles.all, @items.keys, @items.model, @homes)
}

// Whether no upkeep is overdue, so that the room that's in use is in proportion to the items.
pub spec fn Points.is_tidy(self) -> Bool {
  not @items.are_scattered() and @has_small_arena() and @tiles.all.size <= 4 * @items.keys.size + 9
}

spec fn Points.has_small_arena(self) -> Bool { @arena.size() <= 3 * @items.keys.size + 34 }

// Whether the roster has each key's place.
pub spec fn Points.is_listed_in(self, places: Map<K, Place>) -> Bool {
  every key: K { places.get(key) == @homes.get(key) }
}

spec fn Points.is_listed_apart_from(self, key: K, places: Map<K, Place>) -> Bool {
  every other: K { other == key or places.get(other) == @homes.get(other) }
}

// Whether a Map is the same size as it was, and has one key where it was, or still lacks it.
spec fn keeps_key<K: Key + Owned + Copy>(
  places: Map<K, Place>,
  before: Map<K, Place>,
  key: K,
) -> Bool {
  places.size == before.size and places.position(key) == before.position(key)
}

internal fn Points.new(plane: Plane) -> Points<K> {
  proved require plane.x.cell_size == plane.y.cell_size
  claim never panics
  claim result.is_valid() and result.plane == plane and result.is_tidy()
  claim result.items.keys.is_empty() and every key: K { not result.homes.has(key) }

  shift = shift_for(plane.x.cell_size)
  Points {
    plane,
    inland: Inland.of(plane),
    shift,
    tiles: Tiles.new(),
    arena: Arena.new(),
    items: Items.new(keeps_positions: shift > 0),
    occupied_cells: 0,
    homes: proof_only(SpecMap<K, Place>()),
  }
}

pub inline fn Points.id_count(self) -> ProofOnly<Int> { proof_only(@items.keys.size) }

pub fn Points.has_exact_spots(self) -> Bool { @shift == 0 }

internal fn Points.position(self, place: Place) -> Point {
  proved require @is_sound(), has_place(@tiles.all, place)
  claim never panics
  claim result == member_at(@tiles.all, place).position

  @position_in(@tiles.all[place.tile], place.slot)
}

internal fn Points.position_in(self, tile: Tile, slot: Size) -> Point {
  proved require @is_sound(), @tiles.all.has(tile), slot < tile.members.size
  claim never panics
  claim result == tile.members[slot].position

  if not @has_exact_spots() { return @items.positions[@arena.ids[tile.start + slot]] }
  spot = @arena.spots[tile.start + slot]
  layout.position_at(@plane, tile.address, spot, proof_only(tile.members[slot]))
}

// Adds an item at a wrapped position.
internal fn Points.insert(edit self, take key: K, position: Point) -> Place {
  proved require @is_valid(), not @homes.has(key), @plane.is_wrapped(position)
  proved require @items.keys.size < max_items, @is_tidy()
  claim never panics
  claim @is_valid() and @plane == old @plane and @items.keys.size == old @items.keys.size + 1
  claim identical(@items.model, (old @items.model).with_entry(key, position))
  claim identical(@homes, (old @homes).with_entry(key, result))

  id = @items.push(key, position)
  @settle(id, position)
}

// Removes an item, and updates the place of any other that this shifts.
internal fn Points.remove(edit self, key: ProofOnly<K>, place: Place, edit places: Map<K, Place>) {
  proved require @is_valid(), @homes.get(key) == place, @is_listed_apart_from(key, places)
  claim never panics
  claim @is_valid() and @plane == old @plane and @items.keys.size == old @items.keys.size - 1
  claim identical(@items.model, (old @items.model).without(key))
  claim @is_listed_apart_from(key, places) and keeps_key(places, old places, key)

  id = @vacate(key, place, edit places)
  spec before = self
  spec last = before.items.keys[before.items.keys.size - 1]
  proof if last != key { before.has_member(last) }
  @items.swap_remove(id)
  if @items.keys.get(id) is some(renumbered) {
    other = places[renumbered]
    @arena.set_id(edit @tiles.all, other.tile, other.slot, id)
    proof counting.alike_tiles_stay_consistent(@tiles.all, before.tiles.all, @plane, @shift)
  }

  proof indexing.dropping(
    @tiles.all, before.tiles.all, before.items.keys, before.items.model, @homes, id,
  )
}

// Moves an item to a wrapped position in another tile, and returns its new place.
internal fn Points.move_between_tiles(
  edit self,
  key: ProofOnly<K>,
  place: Place,
  to: Point,
  edit places: Map<K, Place>,
) -> Place {
  proved require @is_valid(), @homes.get(key) == place, @is_listed_apart_from(key, places)
  proved require @plane.is_wrapped(to), @is_tidy()
  claim never panics
  claim @is_valid() and @has_moved(old self, key, to) and @homes.get(key) == result
  claim @is_listed_apart_from(key, places) and keeps_key(places, old places, key)

  id = @vacate(key, place, edit places)
  @items.set_position(id, to)
  @items.note_stray()
  @settle(id, to)
}

// Whether these are the items that there were before, with one in a new position.
pub spec fn Points.has_moved(self, before: Points<K>, key: K, to: Point) -> Bool {
  @plane == before.plane
    and @items.keys.size == before.items.keys.size
    and identical(@items.model, before.items.model.with_entry(key, to))
}

// Puts an item in the tile that a position is in.
fn Points.settle(edit self, id: Id, position: Point) -> Place {
  proved require @is_carrying(id), @plane.is_wrapped(position)
  proved require @items.model.get(@items.keys[id]) == position
  claim never panics
  claim @is_valid() and @plane == old @plane and identical(@items, old @items)
  claim identical(@homes, (old @homes).with_entry(@items.keys[id], result))

  cell = @plane.cell_of(position)
  proof layout.cell_gives_tile(@plane, position)
  spot = spot_of(@plane, @shift, position, address_of(cell))
  quarter = quarter_of(cell)
  index = @tiles.find_or_add(address_of(cell))
  spec opened = @tiles.all
  spec member = Member { id, spot, quarter, position }
  proof counting.opening(opened, old @tiles.all, @plane, @shift, index, address_of(cell))

  place = Place { tile: index, slot: @tiles.all[index].size }
  @arena.push(edit @tiles.all, index, id, spot, proof_only(member))
  @occupied_cells += Int(@tiles.all[index].enter(quarter))
  proof {
    counting.entering(@tiles.all[index], opened[index], @plane, @shift, member)
    counting.changing_one(@tiles.all, opened, @plane, @shift, index)
    indexing.adding(@tiles.all, opened, @items.keys, @items.model, @homes, place, member)
  }

  @tiles.note_change(index)
  @homes = proof_only(@homes.with_entry(@items.keys[id], place))
  place
}

// Takes an item out of its tile, and returns its id.
fn Points.vacate(edit self, key: ProofOnly<K>, place: Place, edit places: Map<K, Place>) -> Id {
  proved require @is_valid(), @homes.get(key) == place, @is_listed_apart_from(key, places)
  claim never panics
  claim @is_carrying(result) and @items.keys[result] == key
  claim @plane == old @plane and identical(@items, old @items)
  claim @is_listed_apart_from(key, places) and keeps_key(places, old places, key)

  proof @has_member(key)
  position = @position(place)
  proof layout.cell_gives_tile(@plane, position)
  quarter = quarter_of(@plane.cell_of(position))
  prove @occupied_cells > 0
  id = @arena.swap_remove(edit @tiles.all, place.tile, place.slot)
  @homes = proof_only(@homes.without(key))
  edit tile = @tiles.all[place.tile]
  @occupied_cells -= Int(tile.leave(quarter))
  if place.slot < tile.size {
    shifted = @arena.ids[tile.start + place.slot]
    proof indexing.member_has_key(old @tiles.all, @items.keys, @items.model, old @homes, Place {
      ..place,
      slot: tile.size,
    })

    places[@items.keys[shifted]] = place
    @homes = proof_only(@homes.with_entry(@items.keys[shifted], place))
  }

  proof {
    counting.leaving(
      @tiles.all[place.tile],
      (old @tiles.all)[place.tile],
      @plane,
      @shift,
      place.slot,
    )
    counting.changing_one(@tiles.all, old @tiles.all, @plane, @shift, place.tile)
    indexing.removing(
      @tiles.all,
      old @tiles.all,
      @items.keys,
      @items.model,
      old @homes,
      key,
      place,
      @homes,
    )
    prove @arena.stores(@tiles.all)
    prove @occupied_cells == cells_in_use(@tiles.all)
  }

  @tiles.note_change(place.tile)
  id
}

// Makes the usual move, which stays inside an inland cell, and returns false for any other.
internal inline fn Points.try_move_in_cell(
  edit self,
  key: ProofOnly<K>,
  place: Place,
  to: Point,
) -> Bool {
  proved require @is_valid(), @homes.get(key) == place
  claim never panics
  claim if result {
    @is_valid()
      and @has_moved(old self, key, to)
      and @plane.is_wrapped(to)
      and identical(@homes, old @homes)
      and @is_tidy() == (old self).is_tidy()
  } else {
    identical(self, old self)
  }

  if not @inland.has(to, 0) { return false }
  proof @has_member(key)
  prove @shift == 0 and @inland.cell_size == @plane.x.cell_size and @plane.is_wrapped(to)
  cell_size = @inland.cell_size
  tile = @tiles.all[place.tile]

  // These wrap only for a tile that's near an end of Int, and are still large then.
  x = to.x -% tile.address.column *% (2 * cell_size)
  y = to.y -% tile.address.row *% (2 * cell_size)
  if not (0 <= x < 2 * cell_size and 0 <= y < 2 * cell_size) { return false }

  proof {
    layout.wrapping_is_harmless(@plane.x, tile.members[place.slot].position.x, to.x, x)
    layout.wrapping_is_harmless(@plane.y, tile.members[place.slot].position.y, to.y, y)
  }

  edit spot = @arena.spots[tile.start + place.slot]
  if changes_cell(spot, x, y, cell_size) { return false }
  spot = spot_at(x, y)
  id = @arena.ids[tile.start + place.slot]
  spec moved = Member { ..tile.members[place.slot], spot: spot_at(x, y), position: to }
  prove belongs(moved, @plane, @shift, tile.address)
  @tiles.all[place.tile].members = proof_only(tile.members.with_item_at(place.slot, moved))
  @items.note_position(id, proof_only(to))
  proof @has_replaced(old self, key, moved)

  // The next query is often around this item, and then needs its key.
  @items.keys.prefetch(id)
  true
}

inline fn changes_cell(from: Spot, x: Int, y: Int, cell_size: CellSize) -> Bool {
  require 0 <= x < max_side, 0 <= y < max_side
  claim result
    == ((x < cell_size) != (x_of(from) < cell_size) or (y < cell_size) != (y_of(from) < cell_size))

  // A sign that changes means that the item has crossed the middle of its tile.
  crossed_x = (x - cell_size) ^ (x_of(from) - cell_size)
  crossed_y = (y - cell_size) ^ (y_of(from) - cell_size)
  proof signs_of(x - cell_size, x_of(from) - cell_size)
  proof signs_of(y - cell_size, y_of(from) - cell_size)
  proof signs_of(crossed_x, crossed_y)
  (crossed_x | crossed_y) < 0
}

// Moves an item to a wrapped position if that's in the same tile, and otherwise returns false.
internal fn Points.try_move_in_tile(edit self, key: ProofOnly<K>, place: Place, to: Point) -> Bool {
  proved require @is_valid(), @homes.get(key) == place, @plane.is_wrapped(to)
  claim never panics
  claim if result {
    @is_valid()
      and @has_moved(old self, key, to)
      and identical(@homes, old @homes)
      and @is_tidy() == (old self).is_tidy()
  } else {
    identical(self, old self)
  }

  cell = @plane.cell_of(to)
  if address_of(cell) != @tiles.all[place.tile].address { return false }
  proof @has_member(key)
  from = @position(place)
  proof {
    layout.cell_gives_tile(@plane, from)
    layout.cell_gives_tile(@plane, to)
  }

  old_quarter = quarter_of(@plane.cell_of(from))
  quarter = quarter_of(cell)
  spot = spot_of(@plane, @shift, to, address_of(cell))
  prove old_quarter == member_at(@tiles.all, place).quarter
  prove @occupied_cells > 0
  proof counting.member_is_counted(@tiles.all[place.tile], @plane, @shift, place.slot)
  prove @tiles.all[place.tile].size <= population(@tiles.all)
  edit tile = @tiles.all[place.tile]
  @occupied_cells -= Int(tile.leave(old_quarter))
  @occupied_cells += Int(tile.enter(quarter))
  @arena.spots[tile.start + place.slot] = spot
  id = @arena.ids[tile.start + place.slot]
  spec moved = Member { id, spot, quarter, position: to }
  tile.members = proof_only(tile.members.with_item_at(place.slot, moved))
  @items.set_position(id, to)
  proof @has_replaced(old self, key, moved)
  true
}

// Does whatever upkeep the changes so far have paid for. That may renumber the tiles in `places`.
internal fn Points.tidy(edit self, edit places: Map<K, Place>) {
  proved require @is_valid(), @is_listed_in(places), places.size == @items.keys.size
  claim never panics
  claim @is_valid() and @has_items_of(old self) and @is_tidy()
  claim @is_listed_in(places) and places.size == old places.size

  if @arena.is_wasteful(places.size, @tiles.size()) { @pack() }
  if @items.are_scattered() { @renumber() }
  if @tiles.is_wasteful(places.size) { @compact(edit places) }
}

spec fn Points.has_items_of(self, before: Points<K>) -> Bool {
  @plane == before.plane
    and @items.keys.size == before.items.keys.size
    and identical(@items.model, before.items.model)
}

fn Points.pack(edit self) {
  proved require @is_valid()
  claim never panics
  claim @is_valid() and @has_items_of(old self) and identical(@homes, old @homes)
  claim @has_small_arena()

  @arena.pack(edit @tiles.all)
  proof counting.alike_tiles_stay_consistent(@tiles.all, old @tiles.all, @plane, @shift)
  proof indexing.rearranging(@tiles.all, old @tiles.all, @items.keys, @items.model, @homes)
  @tiles.note_packing()
}

fn Points.renumber(edit self) {
  proved require @is_valid()
  claim never panics
  claim @is_valid() and @has_items_of(old self) and identical(@homes, old @homes)
  claim @items.strays == 0 and @arena.size() == (old @arena).size()

  order = arena.in_arena_order(@tiles.all)
  before: ProofOnly<Arena> = proof_only(@arena)
  count = @arena.gather_ids(@tiles.all, order)

  // Every id was gathered, and there's no room for any to have been gathered twice.
  spec old_ids = @arena.ids[..count]
  prove every id in 0..count { old_ids.has(Id(id)) } by {
    (old self).has_member(@items.keys[id])
    home = @homes[@items.keys[id]]
    arena.member_was_gathered(old_ids, @tiles.all, order, home.tile, home.slot)
  }

  proof pigeonhole(range_list(0, count), id => Id.wrap(id), old_ids)
  @items.renumber(edit @arena.ids[..count])
  @arena.deal_ids(edit @tiles.all, order, before)
  proof arena.ids_lead_back(@tiles.all, old @tiles.all, order, old_ids)
  proof indexing.renumbering(
    @tiles.all,
    old @tiles.all,
    old @items.keys,
    @items.model,
    @homes,
    @items.keys,
  )
  proof counting.alike_tiles_stay_consistent(@tiles.all, old @tiles.all, @plane, @shift)
}

fn Points.compact(edit self, edit places: Map<K, Place>) {
  proved require @is_valid(), @is_listed_in(places)
  claim never panics
  claim @is_valid() and @plane == old @plane and identical(@items, old @items)
  claim identical(@arena, old @arena) and @tiles.all.size <= @items.keys.size + 1
  claim @is_listed_in(places) and places.size == old places.size

  new_indexes = @tiles.compact()
  renumber_tiles(edit places, new_indexes)
  @homes = proof_only(SpecMap.of(places))
  proof counting.compacting(@tiles.all, old @tiles.all, @plane, @shift, new_indexes)
  proof indexing.compacting(
    @tiles.all,
    old @tiles.all,
    @items.keys,
    @items.model,
    old @homes,
    new_indexes,
    @homes,
  )
}

fn renumber_tiles<K: Key + Owned + Copy>(edit places: Map<K, Place>, new_indexes: [TileIndex]) {
  proved require every _, place in places { place.tile < new_indexes.size }
  claim never panics
  claim places.size == old places.size and every key: K {
    places.get(key)
      == (old places).get(key).map(place => Place { ..place, tile: new_indexes[place.tile] })
  }

  for _, edit place in places { place.tile = new_indexes[place.tile] }
}
