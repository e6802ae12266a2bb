// Finds the items that are within a radius of a point.

import ./plane { Point }
import ./points { Points }
import ./tile { Id }

// Calls `visit` with the id and the offset of each item within `radius` of a wrapped center.
pub fn each_within<E>(points: Points, center: Point, radius: Int, visit: fn(Id, Point) fails E)
    fails E {
  if radius < 0 { return }
  columns = points.plane.x.span(center.x, radius).in_tiles()
  rows = points.plane.y.span(center.y, radius).in_tiles()
  for index in points.tiles.find(columns, rows) {
    tile = points.tiles.all[index]
    for slot in 0..tile.size {
      position = points.position_in(tile, u32(slot))
      if points.plane.is_within(center, position, radius) {
        visit(tile.id(u32(slot)), points.plane.offset(center, position))
      }
    }
  }
}
