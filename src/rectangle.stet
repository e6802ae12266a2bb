// Finds the items that are in a rectangle.

part proofs/rectangle

import ./directory { TileIndex }
import ./layout
import ./neighbour { Neighbour }
import ./plane { Point }
import ./points { Place, Points }
import ./proofs/indexing { has_place, member_at }

// The corner is the one with the lowest x and y.
pub data Rectangle { corner: Point, width: Int, height: Int }

// Returns each item that's in a rectangle, with its offset from the corner.
internal fn find<K: Key + Owned + Copy>(points: Points<K>, area: Rectangle) -> List<Neighbour<K>> {
  proved require points.is_valid(), points.plane.is_wrapped(area.corner)
  proved require area.width >= 0, area.height >= 0
  claim never panics
  claim terminates
  claim are_due(result, points, area)
  claim every key: K {
    if is_in_rectangle(key, points, area) { lists(result, key) }
  }

  columns = points.plane.x.cells_ahead(area.corner.x, area.width).in_tiles()
  rows = points.plane.y.cells_ahead(area.corner.y, area.height).in_tiles()
  touched = points.tiles.find(columns, rows)
  var found = List<Neighbour<K>>()
  for done, index in touched {
    invariant are_due(found, points, area)
    invariant every key: K {
      lists(found, key)
        == (is_in_rectangle(key, points, area) and touched[..done].has(points.homes[key].tile))
    }

    add_tile(points, area, index, edit found)
  }

  prove every key: K {
    if is_in_rectangle(key, points, area) { touched.has(points.homes[key].tile) }
  } by {
    points.has_member(key)
    layout.cell_gives_tile(points.plane, points.items.model[key])
  }

  found
}

// Adds those of a tile's items that are in a rectangle.
fn add_tile<K: Key + Owned + Copy>(
  points: Points<K>,
  area: Rectangle,
  index: TileIndex,
  edit found: List<Neighbour<K>>,
) {
  proved require points.is_valid(), points.plane.is_wrapped(area.corner)
  proved require index < points.tiles.all.size, are_due(found, points, area)
  proved require every item in found { points.homes[item.key].tile != index }
  claim never panics
  claim are_due(found, points, area)
  claim every key: K {
    lists(found, key)
      == (lists(old found, key)
        or (is_in_rectangle(key, points, area) and points.homes[key].tile == index))
  }

  tile = points.tiles.all[index]
  for slot in 0..tile.size {
    invariant are_due(found, points, area)
    invariant every key: K {
      lists(found, key)
        == (lists(old found, key)
          or (is_in_rectangle(key, points, area)
            and points.homes[key].tile == index
            and points.homes[key].slot < slot))
    }

    proof slot_has_one_key(points, Place { tile: index, slot })
    position = points.position_in(tile, slot)
    x = points.plane.x.step_ahead(area.corner.x, position.x, area.width) else continue
    y = points.plane.y.step_ahead(area.corner.y, position.y, area.height) else continue
    id = points.arena.ids[tile.start + slot]
    item = Neighbour { key: points.items.keys[id], offset: Point { x, y } }
    prove points.plane.is_wrapped(position) and points.items.model.get(item.key) == position
    proof one_more(found, item, points, area)
    found.push(item)
  }
}
