// A grid as a search from some center sees it, with its items by id. The proofs of the circle's
// search and of the nearest's share this.

import ../arena { Arena }
import ../layout { belongs, has_shift }
import ../plane { Plane, Point }
import ../points { Place, Points }
import ../tile { Tile }
import ../window { Sighting }
import ./indexing { has_place, member_at }

// A query, and the grid that it's about. `positions` and `homes` have an entry for each id.
pub spec data Scene {
  plane: Plane,
  shift: Int,
  tiles: List<Tile>,
  arena: Arena,
  positions: List<Point>,
  homes: List<Place>,
  center: Point,
  radius: Int,
}

pub spec fn Scene.is_valid(self) -> Bool {
  opaque

  claim if result { has_shift(@plane, @shift) and @plane.is_wrapped(@center) }

  has_shift(@plane, @shift)
    and @plane.is_wrapped(@center)
    and @arena.stores(@tiles)
    and @homes.size == @positions.size
    and (every id, home in @homes { has_place(@tiles, home) and member_at(@tiles, home).id == id })
    and every index, tile in @tiles {
      every slot, member in tile.members {
        belongs(member, @plane, @shift, tile.address)
          and @positions.get(member.id) == member.position
          and @homes.get(member.id) is some(home)
          and home.tile == index
          and home.slot == slot
      }
    }
}

pub spec fn scene_of<K: Key + Owned + Copy>(
  points: Points<K>,
  center: Point,
  radius: Int,
) -> Scene {
  keys = points.items.keys
  Scene {
    plane: points.plane,
    shift: points.shift,
    tiles: points.tiles.all,
    arena: points.arena,
    positions: keys.map(key => points.items.model.get(key) else Point { x: 0, y: 0 }),
    homes: keys.map(key => points.homes.get(key) else Place { tile: 0, slot: 0 }),
    center,
    radius,
  }
}

pub proof fn scene_is_valid<K: Key + Owned + Copy>(points: Points<K>, center: Point, radius: Int) {
  require points.is_valid(), points.plane.is_wrapped(center)

  spec scene = scene_of(points, center, radius)
  claim scene.is_valid()
  claim if points.shift > 0 { scene.positions == points.items.positions }
}

pub spec fn Scene.is_near(self, id: Int) -> Bool {
  @positions.get(id) is some(position) and @plane.reaches(@center, position, @radius)
}

// What a visit to an item should be given.
pub spec fn Scene.sighting(self, id: Int) -> Sighting {
  position = @positions.get(id) else @center
  Sighting { id, x: @plane.x.step(@center.x, position.x), y: @plane.y.step(@center.y, position.y) }
}

pub proof fn Scene.has_member(self, index: Int, slot: Int) {
  require @is_valid(), 0 <= index < @tiles.size, 0 <= slot < @tiles[index].size

  spec tile = @tiles[index]
  claim slot < tile.members.size and belongs(tile.members[slot], @plane, @shift, tile.address)
  claim @positions.get(tile.members[slot].id) == tile.members[slot].position
  claim @homes.get(tile.members[slot].id) is some(home) and home.tile == index and home.slot == slot
  claim @arena.ids.get(tile.start + slot) == tile.members[slot].id
  claim @arena.spots.get(tile.start + slot) == tile.members[slot].spot
}

// Each item is in the tile that its position calls for.
pub proof fn Scene.has_homes(self) {
  require @is_valid()
  claim @homes.size == @positions.size and every id, home in @homes {
    @tiles.get(home.tile) is some(tile)
      and home.slot < tile.size
      and @plane.is_wrapped(@positions[id])
      and layout.is_address_of(tile.address, @plane, @positions[id])
  }

  claim every id in 0..@positions.size {
    not @is_near(id)
      or (@plane.x.distance(@center.x, @positions[id].x) <= @radius
        and @plane.y.distance(@center.y, @positions[id].y) <= @radius)
  }
}
