import random

test "renumbering takes each key and position to its new id" (count: u8, seed: Int) {
  var items = Items<Int>.new(keeps_positions: true), new_ids = List<Id>()
  for key in 0..count { new_ids.push(items.push(key, Point { x: key, y: 0 })) }
  var rng = random.new(seed)
  rng.shuffle(edit new_ids)
  items.renumber(new_ids)
  for key, id in new_ids {
    expect items.keys[id] == key and items.positions[id].x == key
  }
}
