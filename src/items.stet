// What a query needs of an item once it has found its id.
//
// Items are renumbered now and then, so that those of one tile have consecutive ids. The keys that
// a query reads are then in a few cache lines, and not in one each.

import ./arena { Id }
import ./high_water { HighWater }
import ./plane { Point }
import ./proofs/distinct { is_distinct }

pub type Items<K: Key + Owned + Copy> {
  pub readonly keys: List<K>,
  // This is only kept if spots are rounded, and is otherwise empty.
  pub readonly positions: List<Point>,
  pub readonly keeps_positions: Bool,
  pub readonly high_water: HighWater,
  // How many items have come to a tile since they were last renumbered.
  pub readonly strays: Size,
  // Where each key's item is. All that the grid promises is proved by way of this.
  pub readonly model: ProofOnly<SpecMap<K, Point>>,
}

// Whether no key has two ids, and the model agrees with what's kept.
pub spec fn Items.is_valid(self) -> Bool {
  is_distinct(@keys)
    and @positions.size == (if @keeps_positions { @keys.size } else { 0 })
    and every id, key in @keys {
      @model.has(key) and (not @keeps_positions or @model.get(key) == @positions[id])
    }
}

pub fn Items.new(keeps_positions: Bool) -> Items<K> {
  model: ProofOnly<SpecMap<K, Point>> = proof_only(SpecMap<K, Point>())
  Items { keys: [], positions: [], keeps_positions, high_water: HighWater(), strays: 0, model }
}

// Adds an item, with the next id.
internal fn Items.push(edit self, take key: K, position: Point) -> Id {
  proved require @is_valid(),
    not @model.has(key),
    @keys.size < u32.max_value(),
    not @are_scattered()
  claim never panics
  claim @is_valid() and @keeps_positions == old @keeps_positions and @strays == old @strays + 1
  claim result == old @keys.size and @keys == old @keys + [key]
  claim identical(@model, (old @model).with_entry(key, position))

  @model = proof_only(@model.with_entry(key, position))
  @keys.push(key)
  if @keeps_positions { @positions.push(position) }
  @note_stray()
  Id(@keys.size - 1)
}

internal inline fn Items.set_position(edit self, id: Id, position: Point) {
  proved require @is_valid(), id < @keys.size
  claim never panics
  claim @is_valid() and @keeps_positions == old @keeps_positions and @strays == old @strays
  claim @keys == old @keys and identical(@model, (old @model).with_entry(@keys[id], position))

  @model = proof_only(@model.with_entry(@keys[id], position))
  if @keeps_positions { @positions[id] = position }
}

// The same, where no positions are kept, and so only the model changes.
internal inline fn Items.note_position(edit self, id: Id, position: ProofOnly<Point>) {
  proved require @is_valid(), id < @keys.size, not @keeps_positions
  claim @is_valid() and @keeps_positions == old @keeps_positions and @strays == old @strays
  claim @keys == old @keys and identical(@model, (old @model).with_entry(@keys[id], position))

  @model = proof_only(@model.with_entry(@keys[id], position))
}

// Removes an item. The last one takes over its id.
internal fn Items.swap_remove(edit self, id: Id) {
  proved require @is_valid(), id < @keys.size
  claim never panics
  claim @is_valid() and @keeps_positions == old @keeps_positions and @strays == old @strays
  claim @keys == (old @keys).swap_removed(id)
  claim identical(@model, (old @model).without((old @keys)[id]))

  @model = proof_only(@model.without(@keys[id]))
  @keys.swap_remove(id)
  if @keeps_positions { @positions.swap_remove(id) }
  if @high_water.note_removal(@keys.size) {
    @keys.shrink_to_fit()
    @positions.shrink_to_fit()
  }
}

pub inline fn Items.note_stray(edit self) { @strays += 1 }

// Whether enough items have strayed to pay for renumbering them all.
pub fn Items.are_scattered(self) -> Bool { @strays > @keys.size / 2 + 64 }

// Renumbers the items, given the old id for each new one. It overwrites that list as it goes.
internal fn Items.renumber(edit self, edit old_ids: [Id]) {
  proved require @is_valid(), old_ids.size == @keys.size <= u32.max_value(), is_shuffle(old_ids)
  claim never panics
  claim terminates
  claim @is_valid() and @keeps_positions == old @keeps_positions and @strays == 0
  claim identical(@model, old @model) and @keys.size == old @keys.size
  claim every id, old_id in old old_ids { @keys[id] == (old @keys)[old_id] }

  @strays = 0
  for first in 0..old_ids.size {
    // Between cycles, `old_ids` still says where to find the item that's bound for each id.
    invariant @is_valid()
      and @keys.size == old_ids.size
      and is_shuffle(old_ids)
      and every i, source in old_ids { @keys[source] == (old @keys)[(old old_ids)[i]] }

    invariant every i in 0..first { old_ids[i] == i }

    // Each swap brings one item to its new id, and carries the first on round its cycle.
    var id = first
    loop {
      invariant @is_valid() and first <= id < old_ids.size == @keys.size
      invariant every i in 0..first { old_ids[i] == i }
      invariant is_shuffle_carrying(old_ids, first, id)
      invariant every i in 0..old_ids.size {
        @keys[source_of(old_ids, first, id, i)] == (old @keys)[(old old_ids)[i]]
      }

      decreases misplaced(old_ids)

      // The ids before `first` are each their own source, so they aren't this one's.
      prove old_ids[id] >= first by {
        if old_ids[id] < first {
          prove source_of(old_ids, first, id, old_ids[id]) == source_of(old_ids, first, id, id)
        }
      }

      spec before = old_ids
      source = replace(edit old_ids[id], Id(id))
      if source == first { break }
      proof count_differs_at(
        range_list(0, old_ids.size),
        id,
        i => before[i] != i,
        i => old_ids[i] != i,
      )
      @keys.swap(id, source)
      if @keeps_positions { @positions.swap(id, source) }
      id = source
    }
  }
}

// Whether a list has each number from 0 up to its size once.
spec fn is_shuffle(ids: [Id]) -> Bool {
  is_distinct(ids) and every id in ids { id < ids.size }
}

// Where the item that's bound for `id` is, while the one from `first` has been carried to
// `carried`.
spec fn source_of(old_ids: [Id], first: Int, carried: Int, id: Int) -> Int {
  require 0 <= id < old_ids.size

  if old_ids[id] == first and id != first { carried } else { old_ids[id] }
}

spec fn is_shuffle_carrying(old_ids: [Id], first: Int, carried: Int) -> Bool {
  (every id in old_ids { id < old_ids.size and (carried == first or id != carried) })
    and (carried == first or old_ids.get(first) == first)
    and every j in 0..old_ids.size {
      every i in 0..j {
        source_of(old_ids, first, carried, i) != source_of(old_ids, first, carried, j)
      }
    }
}

spec fn misplaced(old_ids: [Id]) -> Int { range_list(0, old_ids.size).count(i => old_ids[i] != i) }
