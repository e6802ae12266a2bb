// Finds the items that are in a rectangle.

import ./grid { Neighbour }
import ./plane { Point }
import ./points { Points }

// Returns each item that's in the rectangle at a wrapped corner, with its offset from that corner.
internal fn find<K: Key + Owned + Copy>(
  points: Points<K>,
  corner: Point,
  width: Int,
  height: Int,
) -> List<Neighbour<K>> {
  proved require points.is_valid(), points.plane.is_wrapped(corner), width >= 0, height >= 0

  columns = points.plane.x.span_ahead(corner.x, width).in_tiles()
  rows = points.plane.y.span_ahead(corner.y, height).in_tiles()
  var found = List<Neighbour<K>>()
  for index in points.tiles.find(columns, rows) {
    tile = points.tiles.all[index]
    for slot in 0..tile.size {
      position = points.position_in(tile, slot)
      x = points.plane.x.step_ahead(corner.x, position.x, width) else continue
      y = points.plane.y.step_ahead(corner.y, position.y, height) else continue
      id = points.arena.ids[tile.start + slot]
      found.push(Neighbour { key: points.items.keys[id], offset: Point { x, y } })
    }
  }

  found
}
