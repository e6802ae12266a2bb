// Why each search's answer meets the claims of the grid's call, and the laws about what a grid
// stores.

part of grid

// A log that answers a circle's search has the key of each item in range, once.
internal proof fn Grid.log_has_near_keys(
  self,
  center: Point,
  radius: Int,
  log: [Sighting],
  found: [K],
) {
  spec scene = scene_of(@points, @points.plane.wrap(center), radius)

  require circle.is_answered_by(scene, log), found.size == log.size
  require every i, sighting in log { @points.items.keys.get(sighting.id) == found[i] }

  claim every key: K { found.has(key) == @is_near(key, center, radius) }
  claim is_distinct(found)

  prove every id, key in @points.items.keys { scene.is_near(id) == @is_near(key, center, radius) }
  prove every key: K {
    if @is_near(key, center, radius) { found.has(key) }
  } by {
    @points.has_member(key)
    id = member_at(@points.tiles.all, @points.homes[key]).id
    prove log.has(scene.sighting(id))
  }
}

// What a search has shown of the nearest ids is also true of their keys.
proof fn Grid.has_named_nearest(
  self,
  center: Point,
  count: Int,
  radius: Int,
  found: [Candidate],
  answers: SpecMap<Id, Bool>,
  neighbours: [Neighbour<K>],
) {
  spec scene = scene_of(@points, @points.plane.wrap(center), radius)
  spec keys = @points.items.keys

  require nearest.are_nearest(found, scene, count, answers), neighbours.size == found.size
  require every i, candidate in found {
    keys.get(candidate.id) == neighbours[i].key and candidate.offset == neighbours[i].offset
  }

  claim every neighbour in neighbours {
    @is_near(neighbour.key, center, radius) and @is_offset(neighbour.key, center, neighbour.offset)
  }

  claim every neighbour in neighbours {
    any id: Id { keys.get(id) == neighbour.key and answers.get(id) == true }
  }

  claim @are_ranked(neighbours, center, count)
  claim every key: K {
    if @is_near(key, center, radius) and not @is_accounted_for(key, neighbours, center, count) {
      any id: Id { keys.get(id) == key and answers.get(id) == false }
    }
  }

  scene_is_valid(@points, scene.center, radius)
  scene.has_homes()
  prove every id, key in keys { scene.is_near(id) == @is_near(key, center, radius) }
  prove every id, key in keys {
    nearest.distance_of(id, scene) == @squared_distance(key, center)
  }

  prove every i, neighbour in neighbours {
    found[i].distance == @squared_distance(neighbour.key, center)
  }

  prove every i, neighbour in neighbours {
    @is_offset(neighbour.key, center, neighbour.offset)
  } by {
    position = scene.positions[found[i].id]
    axis.step_is_shortest_from(scene.plane.x, center.x, scene.center.x, position.x)
    axis.step_is_shortest_from(scene.plane.y, center.y, scene.center.y, position.y)
  }

  prove every key: K {
    if @is_near(key, center, radius) and not @is_accounted_for(key, neighbours, center, count) {
      any id: Id { keys.get(id) == key and answers.get(id) == false }
    }
  } by {
    @points.has_member(key)
    id = member_at(@points.tiles.all, @points.homes[key]).id
    prove scene.is_near(id) and not nearest.has_id(found, id)
  }
}

// An offset from the wrapped corner leads to its item from the corner that was given too, and none
// that's lower does.
proof fn Grid.has_lowest_offsets(self, corner: Point, area: Rectangle, found: [Neighbour<K>]) {
  spec plane = @points.plane
  spec model = @points.items.model

  require plane.x.is_same_spot(area.corner.x, corner.x)
  require plane.y.is_same_spot(area.corner.y, corner.y)
  require rectangle.are_due(found, @points, area)

  claim every item in found { @is_at(item.key, corner, item.offset) } by {
    // Each offset is a distance ahead, which arrives along x,
    axis.distance_ahead_is_lowest(plane.x, corner.x, area.corner.x, model[item.key].x)

    // and likewise along y.
    axis.distance_ahead_is_lowest(plane.y, corner.y, area.corner.y, model[item.key].y)
  }

  claim every key: K {
    every offset: Point {
      if offset.x >= 0 and offset.y >= 0 and @is_at(key, corner, offset) {
        0 <= plane.x.distance_ahead(area.corner.x, model[key].x) <= offset.x
          and 0 <= plane.y.distance_ahead(area.corner.y, model[key].y) <= offset.y
      }
    }
  } by {
    axis.distance_ahead_is_lowest(plane.x, corner.x, area.corner.x, model[key].x)
    axis.distance_ahead_is_lowest(plane.y, corner.y, area.corner.y, model[key].y)
  }
}

// The hash table has an entry only for a tile that holds an item.
pub proof fn nothing_empty_is_stored<K: Key + Owned + Copy>(grid: Grid<K>) {
  spec tiles = grid.points.tiles
  claim every index in tiles.directory.stored() {
    index < tiles.all.size and tiles.all[index].size > 0
  }
}

// However far apart the items are, and however many there once were, the lists that arrange them
// are no longer than their number calls for. This doesn't count a list's spare capacity.
pub proof fn empty_space_costs_nothing<K: Key + Owned + Copy>(grid: Grid<K>) {
  claim grid.points.tiles.all.size <= 4 * grid.size() + 9
  claim grid.points.tiles.directory.slot_count() <= 32 * grid.size() + 73
  claim grid.points.arena.size() <= 3 * grid.size() + 34
}

// A distance is the same from either end.
pub proof fn Grid.measures_both_ways(self, a: Point, b: Point, radius: Int) {
  claim @points.plane.reaches(a, b, radius) == @points.plane.reaches(b, a, radius)

  axis.distance_is_symmetric(@points.plane.x, a.x, b.x)
}
