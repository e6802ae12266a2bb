// What a search for the nearest knows as it goes, and why it ends with the right items.

part of nearest

// The squared distance of an item from the center.
pub spec fn distance_of(id: Int, view: Scene) -> Int {
  view.plane.squared_distance(view.center, view.positions.get(id) else view.center)
}

// The same, of a tile's nearest point.
spec fn distance_of_tile(index: Int, view: Scene) -> Int {
  opaque

  tile = view.tiles.get(index) else return 0
  across = view.plane.x.distance_to_tile(view.center.x, tile.address.column)
  down = view.plane.y.distance_to_tile(view.center.y, tile.address.row)
  across * across + down * down
}

// Whether a candidate is an item that's in range, with its own offset and distance.
pub spec fn is_due(candidate: Candidate, view: Scene) -> Bool {
  view.is_near(candidate.id)
    and candidate.distance == distance_of(candidate.id, view)
    and candidate.offset.x == view.sighting(candidate.id).x
    and candidate.offset.y == view.sighting(candidate.id).y
}

pub spec fn has_id(candidates: [Candidate], id: Int) -> Bool {
  any candidate in candidates { candidate.id == id }
}

// Whether a list has the first `count` accepted items and their ties, in order. An item in range is
// only left out if it was turned down, or if there are enough that are strictly nearer.
pub spec fn are_nearest(
  found: [Candidate],
  view: Scene,
  count: Int,
  answers: SpecMap<Id, Bool>,
) -> Bool {
  count >= 1
    and have_distinct_ids(found)
    and is_in_order(found)
    and (every candidate in found {
      is_due(candidate, view) and answers.get(candidate.id) == true
    })
    and (every i in count..found.size { found[i].distance == found[count - 1].distance })
    and every id: Id {
      if view.is_near(id) and answers.get(id) != false and not has_id(found, id) {
        found.size >= count
          and every candidate in found { candidate.distance < distance_of(id, view) }
      }
    }
}

// Whether each answer that's new came from the user's test.
pub spec fn were_given<K: Key + Owned + Copy, E>(
  answers: SpecMap<Id, Bool>,
  before: SpecMap<Id, Bool>,
  keys: [K],
  accepts: fn(K) -> Bool fails E,
) -> Bool {
  every id: Id {
    answers.get(id) == before.get(id)
      or (keys.get(id) is some(key) and accepts(key) returns said and answers.get(id) == said)
  }
}

spec fn is_view_of<K: Key + Owned + Copy>(view: Scene, points: Points<K>, center: Point) -> Bool {
  points.is_sound()
    and view.is_valid()
    and view.plane == points.plane
    and view.shift == points.shift
    and view.tiles == points.tiles.all
    and view.arena == points.arena
    and view.positions.size == points.items.keys.size
    and view.center == center
    and 0 <= view.radius <= Int.max_value()
}

// Whether a shortlist has just the items that were accepted and are still within its limit.
spec fn has_judged(best: Shortlist, view: Scene, answers: SpecMap<Id, Bool>) -> Bool {
  opaque

  claim if result {
    best.is_valid()
      and best.limit <= view.radius * view.radius
      and best.limit <= Int.max_value() * Int.max_value()
      and every candidate in best.kept { answers.has(candidate.id) }
  }

  best.is_valid()
    and best.first_limit == view.radius * view.radius
    and best.first_limit <= Int.max_value() * Int.max_value()
    and (every candidate in best.kept {
      is_due(candidate, view) and answers.get(candidate.id) == true
    })
    and every id: Id {
      if answers.get(id) == true and distance_of(id, view) <= best.limit { has_id(best.kept, id) }
    }
}

// Whether there's no more to do about an item, since it was asked about or is too far away.
spec fn is_settled(id: Id, view: Scene, limit: Int, answers: SpecMap<Id, Bool>) -> Bool {
  answers.has(id) or distance_of(id, view) > limit
}

spec fn is_unasked(index: Int, view: Scene, answers: SpecMap<Id, Bool>) -> Bool {
  every id: Id {
    if view.homes.get(id) is some(home) and home.tile == index { not answers.has(id) }
  }
}

// Whether the first few items of a tile have been settled, and no other has been asked about since.
spec fn has_searched(
  index: Int,
  done: Int,
  view: Scene,
  limit: Int,
  answers: SpecMap<Id, Bool>,
  before: SpecMap<Id, Bool>,
) -> Bool {
  opaque

  every id: Id {
    if view.homes.get(id) is some(home) {
      if home.tile == index and home.slot < done {
        is_settled(id, view, limit, answers)
      } else {
        answers.has(id) == before.has(id)
      }
    }
  }
}

// The same, for the tiles of those leads that are no longer waiting.
spec fn has_followed(
  leads: [Lead],
  waiting: [Lead],
  view: Scene,
  limit: Int,
  answers: SpecMap<Id, Bool>,
  before: SpecMap<Id, Bool>,
) -> Bool {
  opaque

  (every lead in waiting { leads.has(lead) }) and every id: Id {
    if view.homes.get(id) is some(home) {
      if has_tile(leads, home.tile) {
        has_tile(waiting, home.tile) or is_settled(id, view, limit, answers)
      } else {
        answers.has(id) == before.has(id)
      }
    }
  }
}

// Whether the tiles out to a squared distance have been settled, and no others have been touched.
spec fn has_searched_out_to(
  searched: Int,
  view: Scene,
  limit: Int,
  answers: SpecMap<Id, Bool>,
) -> Bool {
  opaque

  every id: Id {
    if view.homes.get(id) is some(home) {
      if distance_of_tile(home.tile, view) <= searched {
        is_settled(id, view, limit, answers)
      } else {
        not answers.has(id)
      }
    }
  }
}

spec fn has_tile(leads: [Lead], tile: Int) -> Bool {
  any lead in leads { lead.tile == tile }
}

// Whether each of some tiles holds an item, and none is listed twice.
spec fn are_stored(tiles: [TileIndex], view: Scene) -> Bool {
  is_distinct(tiles)
    and every index in tiles { index < view.tiles.size and view.tiles[index].size > 0 }
}

// Whether a list has each stored tile that's within a squared distance, and perhaps others.
spec fn has_tiles_within(tiles: [TileIndex], view: Scene, limit: Int) -> Bool {
  are_stored(tiles, view) and every index: TileIndex {
    if index < view.tiles.size
        and view.tiles[index].size > 0
        and distance_of_tile(index, view) <= limit {
      tiles.has(index)
    }
  }
}

spec fn are_leads_between(
  leads: [Lead],
  view: Scene,
  tiles: [TileIndex],
  inner: Int,
  outer: Int,
) -> Bool {
  leads.all_distinct(lead => lead.tile)
    and (every lead in leads {
      tiles.has(lead.tile)
        and lead.distance == distance_of_tile(lead.tile, view)
        and inner < lead.distance <= outer
    })
    and every tile in tiles {
      if inner < distance_of_tile(tile, view) <= outer { has_tile(leads, tile) }
    }
}

// Whether some leads are to different tiles, none of which has been searched.
spec fn are_waiting(leads: [Lead], view: Scene, answers: SpecMap<Id, Bool>) -> Bool {
  opaque

  leads.all_distinct(lead => lead.tile) and every lead in leads {
    are_stored([lead.tile], view)
      and lead.distance == distance_of_tile(lead.tile, view)
      and is_unasked(lead.tile, view, answers)
  }
}

proof fn tile_is_in_world(view: Scene, index: Int) {
  require view.is_valid(), 0 <= index < view.tiles.size, view.tiles[index].size > 0

  spec tile = view.tiles[index]
  claim view.plane.x.has_tile(tile.address.column) and view.plane.y.has_tile(tile.address.row)

  view.has_member(index, 0)
}

// No item is nearer than its tile is.
proof fn tiles_come_first(view: Scene) {
  require view.is_valid()
  claim every id, home in view.homes {
    0 <= distance_of_tile(home.tile, view) <= distance_of(id, view)
  }

  prove every id, home in view.homes {
    0 <= distance_of_tile(home.tile, view) <= distance_of(id, view)
  } by {
    tile_comes_first(view, home.tile, view.positions[id])
  }
}

proof fn tile_comes_first(view: Scene, index: Int, position: Point) {
  require 0 <= index < view.tiles.size,
    view.plane.is_wrapped(view.center),
    view.plane.is_wrapped(position)
  require layout.is_address_of(view.tiles[index].address, view.plane, position)
  claim 0 <= distance_of_tile(index, view) <= view.plane.squared_distance(view.center, position)

  axis.none_is_closer(view.plane.x, view.center.x, position.x)
  axis.none_is_closer(view.plane.y, view.center.y, position.y)

  // A user's program has none of our saved proofs, and needs these steps to find its own.
  unfold distance_of_tile(index, view)
  squares_grow(
    view.plane.x.distance_to_tile(view.center.x, view.tiles[index].address.column),
    view.plane.x.distance(view.center.x, position.x),
  )
  squares_grow(
    view.plane.y.distance_to_tile(view.center.y, view.tiles[index].address.row),
    view.plane.y.distance(view.center.y, position.y),
  )
}

proof fn squares_grow(low: Int, high: Int) {
  require 0 <= low <= high
  claim 0 <= low * low <= high * high
}

proof fn square_has_tiles(view: Scene, tiles: [TileIndex], columns: Span, rows: Span, reach: Int) {
  require view.is_valid(), reach >= 0, are_tiles_in(tiles, view.tiles, columns, rows)
  require view.plane.x.has_tiles_near(columns, view.center.x, reach)
  require view.plane.y.has_tiles_near(rows, view.center.y, reach)
  claim has_tiles_within(tiles, view, reach * reach)

  prove every index, tile in view.tiles {
    if tile.size > 0 and distance_of_tile(index, view) <= reach * reach {
      columns.has(tile.address.column) and rows.has(tile.address.row)
    }
  } by {
    view.has_member(index, 0)
    position = tile.members[0].position
    axis.none_is_closer(view.plane.x, view.center.x, position.x)
    axis.none_is_closer(view.plane.y, view.center.y, position.y)
    prove view.plane.x.distance_to_tile(view.center.x, tile.address.column) <= reach
    prove view.plane.y.distance_to_tile(view.center.y, tile.address.row) <= reach
  }
}

// Whether an origin gives the distance to each position in a tile.
spec fn Origin.measures(self, plane: Plane, center: Point, address: Address) -> Bool {
  opaque

  plane.x.is_measured_from(address.column, center.x, @x)
    and plane.y.is_measured_from(address.row, center.y, @y)
}

proof fn spot_is_exact(
  origin: Origin,
  plane: Plane,
  center: Point,
  address: Address,
  member: Member,
) {
  require origin.measures(plane, center, address), layout.belongs(member, plane, 0, address)
  claim origin.squared_gap(member.spot) == plane.squared_distance(center, member.position)

  // A user's program has none of our saved proofs, and needs these steps to find its own.
  position = member.position
  squares_agree(x_of(member.spot) - origin.x, plane.x.distance(center.x, position.x))
  squares_agree(y_of(member.spot) - origin.y, plane.y.distance(center.y, position.y))
}

proof fn squares_agree(step: Int, distance: Int) {
  require distance == step or distance == -step
  claim step * step == distance * distance
}

proof fn item_is_in_range(view: Scene, id: Int) {
  require view.is_valid(), 0 <= id < view.positions.size, view.radius >= 0
  require distance_of(id, view) <= view.radius * view.radius

  spec position = view.positions[id]
  claim view.is_near(id) and view.plane.is_wrapped(position)
  claim view.plane.x.distance(view.center.x, position.x) <= view.radius
  claim view.plane.y.distance(view.center.y, position.y) <= view.radius

  view.has_homes()
}

proof fn accepting(
  view: Scene,
  best: Shortlist,
  before: Shortlist,
  candidate: Candidate,
  answers: SpecMap<Id, Bool>,
) {
  require has_judged(before, view, answers), not answers.has(candidate.id), is_due(candidate, view)
  require best.is_valid(), best.has_narrowed(before, before.kept + [candidate])
  claim has_judged(best, view, answers.with_entry(candidate.id, true))

  prove candidate.distance > best.limit or best.kept.has(candidate)
  prove every other in before.kept { other.distance > best.limit or best.kept.has(other) }
  prove every other in best.kept { other == candidate or before.kept.has(other) }
}

proof fn refusing(view: Scene, best: Shortlist, id: Id, answers: SpecMap<Id, Bool>) {
  require has_judged(best, view, answers), not answers.has(id)
  claim has_judged(best, view, answers.with_entry(id, false))
}

// A tile's next item hasn't been asked about, and needn't be if it's too far away.
proof fn slot_is_next(
  view: Scene,
  index: Int,
  slot: Int,
  limit: Int,
  answers: SpecMap<Id, Bool>,
  first: SpecMap<Id, Bool>,
) {
  require view.is_valid(), 0 <= index < view.tiles.size, 0 <= slot < view.tiles[index].members.size
  require is_unasked(index, view, first), has_searched(index, slot, view, limit, answers, first)

  spec id = view.tiles[index].members[slot].id
  claim not answers.has(id)
  claim if distance_of(id, view) > limit {
    has_searched(index, slot + 1, view, limit, answers, first)
  }
}

proof fn slot_is_done(
  view: Scene,
  index: Int,
  slot: Int,
  old_limit: Int,
  limit: Int,
  first: SpecMap<Id, Bool>,
  before: SpecMap<Id, Bool>,
  answers: SpecMap<Id, Bool>,
) {
  require view.is_valid(), 0 <= index < view.tiles.size, 0 <= slot < view.tiles[index].members.size
  require has_searched(index, slot, view, old_limit, before, first), limit <= old_limit
  require every id: Id {
    answers.has(id) == (before.has(id) or id == view.tiles[index].members[slot].id)
  }

  claim has_searched(index, slot + 1, view, limit, answers, first)
}

proof fn ring_starts(
  view: Scene,
  leads: [Lead],
  heap: [Lead],
  limit: Int,
  answers: SpecMap<Id, Bool>,
) {
  require are_waiting(leads, view, answers), is_permutation(heap, leads)
  claim are_waiting(heap, view, answers)
    and has_followed(leads, heap, view, limit, answers, answers)
}

proof fn lead_is_new(view: Scene, waiting: [Lead], lead: Lead, answers: SpecMap<Id, Bool>) {
  require are_waiting(waiting, view, answers), waiting.has(lead)
  claim are_stored([lead.tile], view) and is_unasked(lead.tile, view, answers)
}

proof fn lead_is_done(
  view: Scene,
  leads: [Lead],
  waiting: [Lead],
  rest: [Lead],
  lead: Lead,
  old_limit: Int,
  limit: Int,
  first: SpecMap<Id, Bool>,
  before: SpecMap<Id, Bool>,
  answers: SpecMap<Id, Bool>,
) {
  require view.is_valid(), lead.tile < view.tiles.size, limit <= old_limit
  require are_waiting(waiting, view, before), is_permutation(rest + [lead], waiting)
  require has_followed(leads, waiting, view, old_limit, before, first)
  require has_searched(lead.tile, view.tiles[lead.tile].size, view, limit, answers, before)
  claim are_waiting(rest, view, answers) and has_followed(leads, rest, view, limit, answers, first)
}

proof fn rest_are_too_far(
  view: Scene,
  leads: [Lead],
  waiting: [Lead],
  limit: Int,
  answers: SpecMap<Id, Bool>,
  first: SpecMap<Id, Bool>,
) {
  require view.is_valid(), are_waiting(waiting, view, answers)
  require has_followed(leads, waiting, view, limit, answers, first)
  require every lead in waiting { lead.distance > limit }
  claim has_followed(leads, [], view, limit, answers, first)

  tiles_come_first(view)
}

proof fn ring_is_new(
  view: Scene,
  leads: [Lead],
  tiles: [TileIndex],
  inner: Int,
  outer: Int,
  limit: Int,
  answers: SpecMap<Id, Bool>,
) {
  require are_stored(tiles, view), are_leads_between(leads, view, tiles, inner, outer)
  require has_searched_out_to(inner, view, limit, answers)
  claim are_waiting(leads, view, answers)
}

proof fn ring_is_done(
  view: Scene,
  leads: [Lead],
  tiles: [TileIndex],
  inner: Int,
  outer: Int,
  old_limit: Int,
  before: SpecMap<Id, Bool>,
  limit: Int,
  answers: SpecMap<Id, Bool>,
) {
  require view.is_valid(), has_tiles_within(tiles, view, outer), inner <= outer, limit <= old_limit
  require are_leads_between(leads, view, tiles, inner, min(outer, old_limit))
  require has_searched_out_to(inner, view, old_limit, before)
  require has_followed(leads, [], view, limit, answers, before)
  claim has_searched_out_to(outer, view, limit, answers)

  view.has_homes()
  tiles_come_first(view)
}

proof fn search_is_done(
  view: Scene,
  best: Shortlist,
  unsorted: Shortlist,
  searched: Int,
  answers: SpecMap<Id, Bool>,
) {
  require view.is_valid(), has_judged(unsorted, view, answers), searched >= unsorted.limit
  require has_searched_out_to(searched, view, unsorted.limit, answers)
  require best.is_sound(), best.is_trimmed(), best.has_narrowed(unsorted, unsorted.kept)
  claim are_nearest(best.kept, view, best.count, answers)

  view.has_homes()
  tiles_come_first(view)
  prove every id: Id {
    if view.is_near(id) { distance_of(id, view) <= best.first_limit }
  }

  prove every id: Id {
    if view.is_near(id) and answers.get(id) != false and distance_of(id, view) <= best.limit {
      has_id(best.kept, id)
    }
  }
}
