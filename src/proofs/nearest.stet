// What a search for the nearest knows as it goes, and why it ends with the right items.

part of nearest

// The squared distance of an item from the center.
pub spec fn distance_of(id: Int, scene: Scene) -> Int {
  scene.plane.squared_distance(scene.center, scene.positions.get(id) else scene.center)
}

// The same, of a tile's nearest point.
spec fn distance_of_tile(index: Int, scene: Scene) -> Int {
  opaque

  tile = scene.tiles.get(index) else return 0
  across = scene.plane.x.distance_to_tile(scene.center.x, tile.address.column)
  down = scene.plane.y.distance_to_tile(scene.center.y, tile.address.row)
  across * across + down * down
}

// Whether a candidate is an item that's in range, with its own offset and distance.
pub spec fn is_due(candidate: Candidate, scene: Scene) -> Bool {
  scene.is_near(candidate.id)
    and candidate.distance == distance_of(candidate.id, scene)
    and candidate.offset.x == scene.sighting(candidate.id).x
    and candidate.offset.y == scene.sighting(candidate.id).y
}

pub spec fn has_id(candidates: [Candidate], id: Int) -> Bool {
  any candidate in candidates { candidate.id == id }
}

// Whether a list has the first `count` accepted items and their ties, in order. An item in range is
// only left out if it was turned down, or if there are enough that are strictly nearer.
pub spec fn are_nearest(
  found: [Candidate],
  scene: Scene,
  count: Int,
  answers: SpecMap<Id, Bool>,
) -> Bool {
  count >= 1
    and have_distinct_ids(found)
    and is_in_order(found)
    and (every candidate in found {
      is_due(candidate, scene) and answers.get(candidate.id) == true
    })
    and (every i in count..found.size { found[i].distance == found[count - 1].distance })
    and every id: Id {
      if scene.is_near(id) and answers.get(id) != false and not has_id(found, id) {
        found.size >= count
          and every candidate in found { candidate.distance < distance_of(id, scene) }
      }
    }
}

// Whether each answer that's new came from the user's test.
pub spec fn were_given<K: Key + Owned + Copy, E>(
  answers: SpecMap<Id, Bool>,
  before: SpecMap<Id, Bool>,
  keys: [K],
  accepts: fn(K) -> Bool fails E,
) -> Bool {
  every id: Id {
    answers.get(id) == before.get(id)
      or (keys.get(id) is some(key) and accepts(key) returns said and answers.get(id) == said)
  }
}

spec fn is_scene_of<K: Key + Owned + Copy>(scene: Scene, points: Points<K>, center: Point) -> Bool {
  points.is_sound()
    and scene.is_valid()
    and scene.plane == points.plane
    and scene.shift == points.shift
    and scene.tiles == points.tiles.all
    and scene.arena == points.arena
    and scene.positions.size == points.items.keys.size
    and scene.center == center
    and 0 <= scene.radius <= Int.max_value()
}

// Whether a shortlist has just the items that were accepted and are still within its limit.
spec fn has_judged(best: Shortlist, scene: Scene, answers: SpecMap<Id, Bool>) -> Bool {
  opaque

  claim if result {
    best.is_valid()
      and best.limit <= scene.radius * scene.radius
      and best.limit <= Int.max_value() * Int.max_value()
      and every candidate in best.kept { answers.has(candidate.id) }
  }

  best.is_valid()
    and best.first_limit == scene.radius * scene.radius
    and best.first_limit <= Int.max_value() * Int.max_value()
    and (every candidate in best.kept {
      is_due(candidate, scene) and answers.get(candidate.id) == true
    })
    and every id: Id {
      if answers.get(id) == true and distance_of(id, scene) <= best.limit { has_id(best.kept, id) }
    }
}

// Whether there's no more to do about an item, since it was asked about or is too far away.
spec fn is_settled(id: Id, scene: Scene, limit: Int, answers: SpecMap<Id, Bool>) -> Bool {
  answers.has(id) or distance_of(id, scene) > limit
}

spec fn is_unasked(index: Int, scene: Scene, answers: SpecMap<Id, Bool>) -> Bool {
  every id: Id {
    if scene.homes.get(id) is some(home) and home.tile == index { not answers.has(id) }
  }
}

// Whether the first few items of a tile have been settled, and no other has been asked about since.
spec fn has_searched(
  index: Int,
  done: Int,
  scene: Scene,
  limit: Int,
  answers: SpecMap<Id, Bool>,
  before: SpecMap<Id, Bool>,
) -> Bool {
  opaque

  every id: Id {
    if scene.homes.get(id) is some(home) {
      if home.tile == index and home.slot < done {
        is_settled(id, scene, limit, answers)
      } else {
        answers.has(id) == before.has(id)
      }
    }
  }
}

// The same, for the tiles of those leads that are no longer waiting.
spec fn has_followed(
  leads: [Lead],
  waiting: [Lead],
  scene: Scene,
  limit: Int,
  answers: SpecMap<Id, Bool>,
  before: SpecMap<Id, Bool>,
) -> Bool {
  opaque

  (every lead in waiting { leads.has(lead) }) and every id: Id {
    if scene.homes.get(id) is some(home) {
      if has_tile(leads, home.tile) {
        has_tile(waiting, home.tile) or is_settled(id, scene, limit, answers)
      } else {
        answers.has(id) == before.has(id)
      }
    }
  }
}

// Whether the tiles out to a squared distance have been settled, and no others have been touched.
spec fn has_searched_out_to(
  searched: Int,
  scene: Scene,
  limit: Int,
  answers: SpecMap<Id, Bool>,
) -> Bool {
  opaque

  every id: Id {
    if scene.homes.get(id) is some(home) {
      if distance_of_tile(home.tile, scene) <= searched {
        is_settled(id, scene, limit, answers)
      } else {
        not answers.has(id)
      }
    }
  }
}

spec fn has_tile(leads: [Lead], tile: Int) -> Bool {
  any lead in leads { lead.tile == tile }
}

// Whether each of some tiles holds an item, and none is listed twice.
spec fn are_stored(tiles: [TileIndex], scene: Scene) -> Bool {
  is_distinct(tiles)
    and every index in tiles { index < scene.tiles.size and scene.tiles[index].size > 0 }
}

// Whether a list has each stored tile that's within a squared distance, and perhaps others.
spec fn has_tiles_within(tiles: [TileIndex], scene: Scene, limit: Int) -> Bool {
  are_stored(tiles, scene) and every index: TileIndex {
    if index < scene.tiles.size
        and scene.tiles[index].size > 0
        and distance_of_tile(index, scene) <= limit {
      tiles.has(index)
    }
  }
}

spec fn are_leads_between(
  leads: [Lead],
  scene: Scene,
  tiles: [TileIndex],
  inner: Int,
  outer: Int,
) -> Bool {
  leads.all_distinct(lead => lead.tile)
    and (every lead in leads {
      tiles.has(lead.tile)
        and lead.distance == distance_of_tile(lead.tile, scene)
        and inner < lead.distance <= outer
    })
    and every tile in tiles {
      if inner < distance_of_tile(tile, scene) <= outer { has_tile(leads, tile) }
    }
}

// Whether some leads are to different tiles, none of which has been searched.
spec fn are_waiting(leads: [Lead], scene: Scene, answers: SpecMap<Id, Bool>) -> Bool {
  opaque

  leads.all_distinct(lead => lead.tile) and every lead in leads {
    are_stored([lead.tile], scene)
      and lead.distance == distance_of_tile(lead.tile, scene)
      and is_unasked(lead.tile, scene, answers)
  }
}

proof fn tile_is_in_world(scene: Scene, index: Int) {
  require scene.is_valid(), 0 <= index < scene.tiles.size, scene.tiles[index].size > 0

  spec tile = scene.tiles[index]
  claim scene.plane.x.has_tile(tile.address.column) and scene.plane.y.has_tile(tile.address.row)

  scene.has_member(index, 0)
}

// No item is nearer than its tile is.
proof fn tiles_come_first(scene: Scene) {
  require scene.is_valid()
  claim every id, home in scene.homes {
    0 <= distance_of_tile(home.tile, scene) <= distance_of(id, scene)
  }

  prove every id, home in scene.homes {
    0 <= distance_of_tile(home.tile, scene) <= distance_of(id, scene)
  } by {
    tile_comes_first(scene, home.tile, scene.positions[id])
  }
}

proof fn tile_comes_first(scene: Scene, index: Int, position: Point) {
  require 0 <= index < scene.tiles.size,
    scene.plane.is_wrapped(scene.center),
    scene.plane.is_wrapped(position)
  require layout.is_address_of(scene.tiles[index].address, scene.plane, position)
  claim 0 <= distance_of_tile(index, scene) <= scene.plane.squared_distance(scene.center, position)

  axis.none_is_closer(scene.plane.x, scene.center.x, position.x)
  axis.none_is_closer(scene.plane.y, scene.center.y, position.y)

  // A user's program has none of our saved proofs, and needs these steps to find its own.
  unfold distance_of_tile(index, scene)

  // The tile is no farther than the position along x,
  squares_grow(
    scene.plane.x.distance_to_tile(scene.center.x, scene.tiles[index].address.column),
    scene.plane.x.distance(scene.center.x, position.x),
  )

  // nor along y.
  squares_grow(
    scene.plane.y.distance_to_tile(scene.center.y, scene.tiles[index].address.row),
    scene.plane.y.distance(scene.center.y, position.y),
  )
}

proof fn squares_grow(low: Int, high: Int) {
  require 0 <= low <= high
  claim 0 <= low * low <= high * high
}

proof fn square_has_tiles(scene: Scene, tiles: [TileIndex], columns: Span, rows: Span, reach: Int) {
  require scene.is_valid(), reach >= 0, are_tiles_in(tiles, scene.tiles, columns, rows)
  require scene.plane.x.has_tiles_near(columns, scene.center.x, reach)
  require scene.plane.y.has_tiles_near(rows, scene.center.y, reach)
  claim has_tiles_within(tiles, scene, reach * reach)

  prove every index, tile in scene.tiles {
    if tile.size > 0 and distance_of_tile(index, scene) <= reach * reach {
      columns.has(tile.address.column) and rows.has(tile.address.row)
    }
  } by {
    scene.has_member(index, 0)
    position = tile.members[0].position
    axis.none_is_closer(scene.plane.x, scene.center.x, position.x)
    axis.none_is_closer(scene.plane.y, scene.center.y, position.y)
    prove scene.plane.x.distance_to_tile(scene.center.x, tile.address.column) <= reach
    prove scene.plane.y.distance_to_tile(scene.center.y, tile.address.row) <= reach
  }
}

// Whether an origin gives the distance to each position in a tile.
spec fn Origin.measures(self, plane: Plane, center: Point, address: Address) -> Bool {
  opaque

  plane.x.is_measured_from(address.column, center.x, @x)
    and plane.y.is_measured_from(address.row, center.y, @y)
}

proof fn spot_is_exact(
  origin: Origin,
  plane: Plane,
  center: Point,
  address: Address,
  member: Member,
) {
  require origin.measures(plane, center, address), layout.belongs(member, plane, 0, address)
  claim origin.squared_gap(member.spot) == plane.squared_distance(center, member.position)

  // A user's program has none of our saved proofs, and needs these steps to find its own.
  position = member.position
  squares_agree(x_of(member.spot) - origin.x, plane.x.distance(center.x, position.x))
  squares_agree(y_of(member.spot) - origin.y, plane.y.distance(center.y, position.y))
}

proof fn squares_agree(step: Int, distance: Int) {
  require distance == step or distance == -step
  claim step * step == distance * distance
}

proof fn item_is_in_range(scene: Scene, id: Int) {
  require scene.is_valid(), 0 <= id < scene.positions.size, scene.radius >= 0
  require distance_of(id, scene) <= scene.radius * scene.radius

  spec position = scene.positions[id]
  claim scene.is_near(id) and scene.plane.is_wrapped(position)
  claim scene.plane.x.distance(scene.center.x, position.x) <= scene.radius
  claim scene.plane.y.distance(scene.center.y, position.y) <= scene.radius

  scene.has_homes()
}

proof fn accepting(
  scene: Scene,
  best: Shortlist,
  before: Shortlist,
  candidate: Candidate,
  answers: SpecMap<Id, Bool>,
) {
  require has_judged(before, scene, answers),
    not answers.has(candidate.id),
    is_due(candidate, scene)
  require best.is_valid(), best.has_narrowed(before, before.kept + [candidate])
  claim has_judged(best, scene, answers.with_entry(candidate.id, true))

  prove candidate.distance > best.limit or best.kept.has(candidate)
  prove every other in before.kept { other.distance > best.limit or best.kept.has(other) }
  prove every other in best.kept { other == candidate or before.kept.has(other) }
}

proof fn refusing(scene: Scene, best: Shortlist, id: Id, answers: SpecMap<Id, Bool>) {
  require has_judged(best, scene, answers), not answers.has(id)
  claim has_judged(best, scene, answers.with_entry(id, false))
}

// A tile's next item hasn't been asked about, and needn't be if it's too far away.
proof fn slot_is_next(
  scene: Scene,
  index: Int,
  slot: Int,
  limit: Int,
  answers: SpecMap<Id, Bool>,
  first: SpecMap<Id, Bool>,
) {
  require scene.is_valid(),
    0 <= index < scene.tiles.size,
    0 <= slot < scene.tiles[index].members.size
  require is_unasked(index, scene, first), has_searched(index, slot, scene, limit, answers, first)

  spec id = scene.tiles[index].members[slot].id
  claim not answers.has(id)
  claim if distance_of(id, scene) > limit {
    has_searched(index, slot + 1, scene, limit, answers, first)
  }
}

proof fn slot_is_done(
  scene: Scene,
  index: Int,
  slot: Int,
  old_limit: Int,
  limit: Int,
  first: SpecMap<Id, Bool>,
  before: SpecMap<Id, Bool>,
  answers: SpecMap<Id, Bool>,
) {
  require scene.is_valid(),
    0 <= index < scene.tiles.size,
    0 <= slot < scene.tiles[index].members.size
  require has_searched(index, slot, scene, old_limit, before, first), limit <= old_limit
  require every id: Id {
    answers.has(id) == (before.has(id) or id == scene.tiles[index].members[slot].id)
  }

  claim has_searched(index, slot + 1, scene, limit, answers, first)
}

proof fn ring_starts(
  scene: Scene,
  leads: [Lead],
  heap: [Lead],
  limit: Int,
  answers: SpecMap<Id, Bool>,
) {
  require are_waiting(leads, scene, answers), is_permutation(heap, leads)
  claim are_waiting(heap, scene, answers)
    and has_followed(leads, heap, scene, limit, answers, answers)
}

proof fn lead_is_new(scene: Scene, waiting: [Lead], lead: Lead, answers: SpecMap<Id, Bool>) {
  require are_waiting(waiting, scene, answers), waiting.has(lead)
  claim are_stored([lead.tile], scene) and is_unasked(lead.tile, scene, answers)
}

proof fn lead_is_done(
  scene: Scene,
  leads: [Lead],
  waiting: [Lead],
  rest: [Lead],
  lead: Lead,
  old_limit: Int,
  limit: Int,
  first: SpecMap<Id, Bool>,
  before: SpecMap<Id, Bool>,
  answers: SpecMap<Id, Bool>,
) {
  require scene.is_valid(), lead.tile < scene.tiles.size, limit <= old_limit
  require are_waiting(waiting, scene, before), is_permutation(rest + [lead], waiting)
  require has_followed(leads, waiting, scene, old_limit, before, first)
  require has_searched(lead.tile, scene.tiles[lead.tile].size, scene, limit, answers, before)
  claim are_waiting(rest, scene, answers)
    and has_followed(leads, rest, scene, limit, answers, first)
}

proof fn rest_are_too_far(
  scene: Scene,
  leads: [Lead],
  waiting: [Lead],
  limit: Int,
  answers: SpecMap<Id, Bool>,
  first: SpecMap<Id, Bool>,
) {
  require scene.is_valid(), are_waiting(waiting, scene, answers)
  require has_followed(leads, waiting, scene, limit, answers, first)
  require every lead in waiting { lead.distance > limit }
  claim has_followed(leads, [], scene, limit, answers, first)

  tiles_come_first(scene)
}

proof fn ring_is_new(
  scene: Scene,
  leads: [Lead],
  tiles: [TileIndex],
  inner: Int,
  outer: Int,
  limit: Int,
  answers: SpecMap<Id, Bool>,
) {
  require are_stored(tiles, scene), are_leads_between(leads, scene, tiles, inner, outer)
  require has_searched_out_to(inner, scene, limit, answers)
  claim are_waiting(leads, scene, answers)
}

proof fn ring_is_done(
  scene: Scene,
  leads: [Lead],
  tiles: [TileIndex],
  inner: Int,
  outer: Int,
  old_limit: Int,
  before: SpecMap<Id, Bool>,
  limit: Int,
  answers: SpecMap<Id, Bool>,
) {
  require scene.is_valid(),
    has_tiles_within(tiles, scene, outer),
    inner <= outer,
    limit <= old_limit
  require are_leads_between(leads, scene, tiles, inner, min(outer, old_limit))
  require has_searched_out_to(inner, scene, old_limit, before)
  require has_followed(leads, [], scene, limit, answers, before)
  claim has_searched_out_to(outer, scene, limit, answers)

  scene.has_homes()
  tiles_come_first(scene)
}

proof fn search_is_done(
  scene: Scene,
  best: Shortlist,
  unsorted: Shortlist,
  searched: Int,
  answers: SpecMap<Id, Bool>,
) {
  require scene.is_valid(), has_judged(unsorted, scene, answers), searched >= unsorted.limit
  require has_searched_out_to(searched, scene, unsorted.limit, answers)
  require best.is_sound(), best.is_trimmed(), best.has_narrowed(unsorted, unsorted.kept)
  claim are_nearest(best.kept, scene, best.count, answers)

  scene.has_homes()
  tiles_come_first(scene)

  // The limit started at the radius, so it has only left an item in range out if it has shrunk.
  prove every id: Id {
    if scene.is_near(id) { distance_of(id, scene) <= best.first_limit }
  }

  prove every id: Id {
    if scene.is_near(id) and answers.get(id) != false and distance_of(id, scene) <= best.limit {
      has_id(best.kept, id)
    }
  }
}
