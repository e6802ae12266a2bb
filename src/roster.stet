// Finds an item's place by its key.
//
// A simulation moves its items in much the same order in every frame. So the roster remembers which
// item was moved after which, and can usually find a key with one comparison and no hashing.

import ./high_water { HighWater }
import ./points { Place }

// A key's position in `places`.
pub type Index = u32

// No key has this index.
const nobody: Index = u32.max_value()

pub type Roster<K: Key + Owned + Copy> {
  pub places: Map<K, Place>,
  pub readonly high_water: HighWater,
  // The rest is only for guessing, and may be out of date. `successors` has the index that last
  // came after each index. Past its end, and so for as long as items move in the order of their
  // indexes, the guess is the next index.
  last: Index,
  successors: List<Index>,
}

pub fn Roster.new() -> Roster<K> {
  Roster { places: Map(), high_water: HighWater(), last: nobody, successors: [] }
}

// Returns a key's index, and notes that it has had its turn.
pub inline fn Roster.take_turn(edit self, key: K) -> Index? {
  claim never panics
  claim identical(@places, old @places)
  claim if result is some(index) {
    @places.position(key) == Int(index)
  } else {
    not @places.has(key) and identical(self, old self)
  }

  guess = @guess()
  index = if guess < @places.size and @places.key_at(guess) == key {
    Index(guess)
  } else {
    try @learn(key)
  }

  @last = index
  index
}

inline fn Roster.guess(self) -> Size {
  if @last < @successors.size { @successors[@last] } else { Int(@last) + 1 }
}

// Looks up a key that wasn't the one expected.
fn Roster.learn(edit self, key: K) -> Index? {
  claim never panics
  claim identical(@places, old @places)
  claim if result is some(index) {
    @places.position(key) == Int(index)
  } else {
    not @places.has(key) and identical(self, old self)
  }

  index = Index(try @places.position(key))

  // Going from the last index back to the first isn't worth starting a list for.
  is_new_round = index == 0 and @last == @places.size - 1 and @successors.is_empty()
  if @last < @places.size and not is_new_round {
    while @successors.size <= @last { @successors.push(Index(@successors.size + 1)) }
    @successors[@last] = index
  }

  index
}

// Removes a key and returns its place. The last key takes over its index.
pub fn Roster.remove(edit self, key: K) -> Place? {
  claim never panics
  claim result == (old @places).get(key) and not @places.has(key)
  claim every other: K {
    other == key or @places.get(other) == (old @places).get(other)
  }

  claim if result is none {
    identical(self, old self)
  } else {
    @places.size == old @places.size - 1
  }

  index = try @places.position(key)
  place = @places.swap_remove(key)
  if @successors.size > @places.size { @successors.swap_remove(index) }
  if @high_water.note_removal(@places.size) {
    @places.shrink_to_fit()
    @successors.shrink_to_fit()
  }

  place
}
