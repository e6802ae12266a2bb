// What a search of a circle should log, and why searching some tiles gives that.

part of circle

pub spec fn is_due(scene: Scene, sighting: Sighting) -> Bool {
  scene.is_near(sighting.id) and sighting == scene.sighting(sighting.id)
}

// Whether a log has each item that's in range once, with its offset, and has nothing else.
pub spec fn is_answered_by(scene: Scene, log: [Sighting]) -> Bool {
  is_distinct(log)
    and (every sighting in log { is_due(scene, sighting) })
    and every id in 0..scene.positions.size { not scene.is_near(id) or log.has(scene.sighting(id)) }
}

// Those of a tile's first few members that are in range.
spec fn sightings_among(scene: Scene, tile: Tile, count: Int) -> [Sighting] {
  if count <= 0 { return [] }
  earlier = sightings_among(scene, tile, count - 1)
  member = tile.members.get(count - 1) else return earlier
  if scene.is_near(member.id) { earlier + [scene.sighting(member.id)] } else { earlier }
}

spec fn sightings_at(scene: Scene, index: Int) -> [Sighting] {
  if scene.tiles.get(index) is some(tile) { sightings_among(scene, tile, tile.size) } else { [] }
}

spec fn sightings_in(scene: Scene, searched: [TileIndex]) -> [Sighting] {
  searched.flat_map(index => sightings_at(scene, index))
}

// Whether a list has the tile of each item in range, and no tile twice unless it's empty.
spec fn is_covered_by(scene: Scene, searched: [TileIndex]) -> Bool {
  has_no_repeats(scene, searched)
    and every id, home in scene.homes { not scene.is_near(id) or searched.has(home.tile) }
}

spec fn has_no_repeats(scene: Scene, searched: [TileIndex]) -> Bool {
  every j, index in searched {
    index < scene.tiles.size
      and every i in 0..j { searched[i] != index or scene.tiles[index].size == 0 }
  }
}

proof fn searches_tile(scene: Scene, index: Int, count: Int) {
  require scene.is_valid(), 0 <= index < scene.tiles.size, 0 <= count <= scene.tiles[index].size

  spec log = sightings_among(scene, scene.tiles[index], count)
  claim is_distinct(log)
  claim every sighting in log {
    is_due(scene, sighting)
      and scene.homes.get(sighting.id) is some(home)
      and home.tile == index
      and home.slot < count
  }

  claim every id, home in scene.homes {
    if scene.is_near(id) and home.tile == index and home.slot < count {
      log.has(scene.sighting(id))
    }
  }

  if count > 0 { searches_tile(scene, index, count - 1) }
}

proof fn searches_tiles(scene: Scene, searched: [TileIndex]) {
  require scene.is_valid(), has_no_repeats(scene, searched)

  spec log = sightings_in(scene, searched)
  claim is_distinct(log)
  claim every sighting in log {
    is_due(scene, sighting)
      and scene.homes.get(sighting.id) is some(home)
      and searched.has(home.tile)
  }

  claim every id, home in scene.homes {
    if scene.is_near(id) and searched.has(home.tile) { log.has(scene.sighting(id)) }
  }

  if searched.last() is some(last) {
    earlier = searched[..searched.size - 1]
    searches_tiles(scene, earlier)
    searches_tile(scene, last, scene.tiles[last].size)
  }
}

proof fn is_answered(scene: Scene, searched: [TileIndex]) {
  require scene.is_valid(), is_covered_by(scene, searched)
  claim is_answered_by(scene, sightings_in(scene, searched))

  searches_tiles(scene, searched)
}

spec fn indexes_below(count: Int) -> [TileIndex] {
  range_list(0, count).map(index => TileIndex.wrap(index))
}

proof fn is_answered_by_all(scene: Scene) {
  require scene.is_valid(), scene.tiles.size <= u32.max_value()
  claim is_answered_by(scene, sightings_in(scene, indexes_below(scene.tiles.size)))

  prove every home in scene.homes { indexes_below(scene.tiles.size).get(home.tile) == home.tile }

  is_answered(scene, indexes_below(scene.tiles.size))
}

// Whether a tile holds an item, and is in the square around the circle.
spec fn is_nearby(scene: Scene, index: Int) -> Bool {
  opaque

  scene.tiles.get(index) is some(tile)
    and tile.size > 0
    and scene.plane.x.is_near(
      2 * tile.address.column * scene.plane.x.cell_size,
      2 * scene.plane.x.cell_size,
      scene.center.x,
      scene.radius,
    )
    and scene.plane.y.is_near(
      2 * tile.address.row * scene.plane.y.cell_size,
      2 * scene.plane.y.cell_size,
      scene.center.y,
      scene.radius,
    )
}

proof fn spans_cover(scene: Scene, nearby: [TileIndex], columns: Span, rows: Span) {
  require scene.is_valid(), are_tiles_in(nearby, scene.tiles, columns, rows)
  require scene.plane.x.has_tiles_near(columns, scene.center.x, scene.radius),
    scene.plane.y.has_tiles_near(rows, scene.center.y, scene.radius)
  claim is_answered_by(scene, sightings_in(scene, nearby))
  claim every index in nearby { is_nearby(scene, index) }

  is_answered(scene, nearby)
}
