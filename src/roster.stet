// Gives each key an id, from 0 up with no gaps.
//
// A simulation moves its items in much the same order in every frame. So the roster remembers which
// item was moved after which, and can usually find a key with one comparison and no hashing.

import ./high_water { HighWater }
import ./tile { Id }

// No key has this id.
const nobody: Id = u32.max_value()

pub type Roster<K: Key + Owned + Copy> {
  // A key's id is its position here.
  pub readonly keys: Set<K>,
  pub readonly high_water: HighWater,
  // The rest is only for guessing, and may be out of date. `successors` has the id that last came
  // after each id. Past its end, and so for as long as items move in the order of their ids, the
  // guess is the next id.
  last: Id,
  successors: List<Id>,
}

pub fn Roster.new() -> Roster<K> {
  Roster { keys: Set(), high_water: HighWater(), last: nobody, successors: [] }
}

// Returns a key's id, and notes that it has had its turn.
pub inline fn Roster.take_turn(edit self, key: K) -> Id? {
  tested claim identical(@keys, old @keys)
  tested claim if result is some(id) { @keys.position(key) == Int(id) } else { not @keys.has(key) }

  guess = @guess()
  id = if guess < @keys.size and @keys.key_at(guess) == key { Id(guess) } else { try @learn(key) }
  @last = id
  id
}

inline fn Roster.guess(self) -> Size {
  if @last < @successors.size { @successors[@last] } else { Int(@last) + 1 }
}

// Looks up a key that wasn't the one expected.
fn Roster.learn(edit self, key: K) -> Id? {
  tested claim identical(@keys, old @keys)
  tested claim if result is some(id) { @keys.position(key) == Int(id) } else { not @keys.has(key) }

  id = Id(try @keys.position(key))

  // Going from the last id back to the first isn't worth starting a list for.
  is_new_round = id == 0 and @last == @keys.size - 1 and @successors.is_empty()
  if @last < @keys.size and not is_new_round {
    while @successors.size <= @last { @successors.push(Id(@successors.size + 1)) }
    @successors[@last] = id
  }

  id
}

// Gives a key the next id, or returns false if it already has one.
pub fn Roster.add(edit self, key: K) -> Bool { @keys.add(key) }

// Removes a key and returns its id, which the last key takes over.
pub fn Roster.swap_remove(edit self, key: K) -> Id? {
  id = Id(try @keys.position(key))
  @keys.swap_remove(key)
  if @successors.size > @keys.size { @successors.swap_remove(id) }
  if @high_water.note_removal(@keys.size) {
    @keys.shrink_to_fit()
    @successors.shrink_to_fit()
  }

  id
}
