// What a rectangle's answer should be, and why reading a tile's slots in turn gives it.

part of rectangle

pub spec fn lists<K: Key + Owned + Copy>(found: [Neighbour<K>], key: K) -> Bool {
  any item in found { item.key == key }
}

// Whether there's an item with this key, inside a rectangle or on its edge.
pub spec fn is_in_rectangle<K: Key + Owned + Copy>(
  key: K,
  points: Points<K>,
  area: Rectangle,
) -> Bool {
  points.items.model.get(key) is some(position)
    and 0 <= points.plane.x.distance_ahead(area.corner.x, position.x) <= area.width
    and 0 <= points.plane.y.distance_ahead(area.corner.y, position.y) <= area.height
}

// Whether an item is in a rectangle, and has its offset from the corner.
pub spec fn is_due<K: Key + Owned + Copy>(
  item: Neighbour<K>,
  points: Points<K>,
  area: Rectangle,
) -> Bool {
  is_in_rectangle(item.key, points, area)
    and item.offset.x
      == points.plane.x.distance_ahead(area.corner.x, points.items.model[item.key].x)
    and item.offset.y
      == points.plane.y.distance_ahead(area.corner.y, points.items.model[item.key].y)
}

// Whether that's so of each of some items, and none comes twice.
pub spec fn are_due<K: Key + Owned + Copy>(
  found: [Neighbour<K>],
  points: Points<K>,
  area: Rectangle,
) -> Bool {
  every j, item in found {
    is_due(item, points, area) and every earlier in found[..j] { earlier.key != item.key }
  }
}

proof fn one_more<K: Key + Owned + Copy>(
  found: [Neighbour<K>],
  item: Neighbour<K>,
  points: Points<K>,
  area: Rectangle,
) {
  require are_due(found, points, area), is_due(item, points, area), not lists(found, item.key)
  claim are_due(found + [item], points, area)
}

// Just one key has its home in each slot of a tile.
proof fn slot_has_one_key<K: Key + Owned + Copy>(points: Points<K>, place: Place) {
  require points.is_valid(), has_place(points.tiles.all, place)

  spec member = member_at(points.tiles.all, place)
  claim points.items.keys.get(member.id) is some(key)
    and points.items.model.get(key) == member.position
  claim every key: K {
    (points.homes.get(key) == place) == (points.items.keys.get(member.id) == key)
  }
}
