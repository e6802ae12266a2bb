import random

test "renumbering takes each key and position to its new id" (count: u8, seed: Int) {
  var items = Items<Int>.new(keeps_positions: true), old_ids = List<Id>(), rng = random.new(seed)
  for key in 0..count { old_ids.push(items.push(key, Point { x: key, y: 0 })) }
  rng.shuffle(edit old_ids)
  expected = old_ids.map(id => Int(id))
  items.renumber(edit old_ids)
  expect items.keys == expected and items.positions.map(position => position.x) == expected
}
