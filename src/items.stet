// What a query needs of an item once it has found its id.
//
// Items are renumbered now and then, so that those of one tile have consecutive ids. The keys that
// a query reads are then in a few cache lines, and not in one each.

import ./arena { Id }
import ./high_water { HighWater }
import ./plane { Point }

pub type Items<K: Key + Owned + Copy> {
  pub readonly keys: List<K>,
  // This is only kept if spots are rounded, and is otherwise empty.
  pub readonly positions: List<Point>,
  pub readonly keeps_positions: Bool,
  pub readonly high_water: HighWater,
  // How many items have come to a tile since they were last renumbered.
  strays: Size,
}

pub fn Items.new(keeps_positions: Bool) -> Items<K> {
  Items { keys: [], positions: [], keeps_positions, high_water: HighWater(), strays: 0 }
}

// Adds an item, with the next id.
pub fn Items.push(edit self, take key: K, position: Point) -> Id {
  @keys.push(key)
  if @keeps_positions { @positions.push(position) }
  @note_stray()
  Id(@keys.size - 1)
}

pub fn Items.set_position(edit self, id: Id, position: Point) {
  if @keeps_positions { @positions[id] = position }
}

// Removes an item. The last one takes over its id.
pub fn Items.swap_remove(edit self, id: Id) {
  @keys.swap_remove(id)
  if @keeps_positions { @positions.swap_remove(id) }
  if @high_water.note_removal(@keys.size) {
    @keys.shrink_to_fit()
    @positions.shrink_to_fit()
  }
}

pub fn Items.note_stray(edit self) { @strays += 1 }

// Whether enough items have strayed to pay for renumbering them all.
pub fn Items.are_scattered(self) -> Bool { @strays > @keys.size / 2 + 64 }

// Renumbers the items, given the old id for each new one. It overwrites that list as it goes.
pub fn Items.renumber(edit self, edit old_ids: [Id]) {
  @strays = 0
  for first in 0..old_ids.size {
    // Each swap brings one item to its new id, and carries the first on round its cycle.
    var id = first
    loop {
      source = replace(edit old_ids[id], Id(id))
      if source == first { break }
      @keys.swap(id, source)
      if @keeps_positions { @positions.swap(id, source) }
      id = source
    }
  }
}
