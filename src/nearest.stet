// Finds the items that are nearest to a point.
//
// The search goes outward in rings of tiles, and takes each ring's tiles nearest first. It stops at
// the first that's too far away to have an item for the shortlist.

part proofs/nearest

import ./arena { Id }
import ./axis { Short, Span }
import ./directory { TileIndex }
import ./layout
import ./plane { Plane, Point }
import ./points { Points }
import ./proofs/distinct { is_distinct }
import ./proofs/scene { Scene, scene_is_valid, scene_of }
import ./shortlist { Candidate, Count, Shortlist, have_distinct_ids, is_in_order }
import ./tile { Address, Member, Spot, x_of, y_of }
import ./tiles { are_tiles_in }

// What the user's test has said of each item that it was asked about.
pub type Answers = ProofOnly<SpecMap<Id, Bool>>

// A tile that's waiting to be searched, and the squared distance of its nearest point.
data Lead { tile: TileIndex, distance: i128 }

fn is_nearer(a: Lead, b: Lead) -> Bool { a.distance < b.distance }

// Returns the nearest of the accepted items that are within `radius` of a wrapped center, in order.
internal fn find<K: Key + Owned + Copy, E>(
  points: Points<K>,
  center: Point,
  count: Count,
  radius: Int,
  edit answers: Answers,
  accepts: fn(K) -> Bool fails E,
) -> List<Candidate> fails E {
  proved require points.is_valid(), points.plane.is_wrapped(center), radius >= 0
  proved require every id: Id { not answers.has(id) }
  spec scene = scene_of(points, center, radius)
  claim never panics
  claim terminates
  claim if succeeds { are_nearest(result, scene, count, answers) }
  claim if succeeds { were_given(answers, old answers, points.items.keys, accepts) }

  proof scene_is_valid(points, center, radius)
  var best = Shortlist.new(count, i128(radius) * radius)
  var searched: i128 = -1, wanted = min(points.plane.x.cell_size, radius)
  while searched < best.limit {
    invariant 0 <= wanted <= radius and (wanted > 0 or radius == 0)
    invariant searched < wanted * wanted or searched == radius * radius
    invariant best.count == count and has_judged(best, scene, answers)
    invariant has_searched_out_to(searched, scene, best.limit, answers)
    invariant were_given(answers, old answers, points.items.keys, accepts)
    decreases radius * radius - searched

    (reach, tiles) = tiles_out_to(points, center, wanted, radius, proof_only(scene))
    outer = i128(reach) * reach
    leads =
      leads_between(points, center, tiles, searched, min(outer, best.limit), proof_only(scene))
    spec (ring, was, limit) = (leads, answers, best.limit)
    proof ring_is_new(scene, leads, tiles, searched, min(outer, limit), limit, was)
    search_ring(points, center, leads, edit best, edit answers, proof_only(scene), accepts)
    proof ring_is_done(scene, ring, tiles, searched, outer, limit, was, best.limit, answers)
    searched = outer
    wanted = Int(min(i128(reach) * 2, radius))
  }

  spec unsorted = best
  best.finish()
  proof search_is_done(scene, best, unsorted, searched, answers)
  best.kept
}

// Returns a reach, and the tiles in the square that goes that far. The reach is the one that's
// wanted, unless that takes a look at every tile. It's then the whole radius, so that no later ring
// has to look at them all again.
fn tiles_out_to<K: Key + Owned + Copy>(
  points: Points<K>,
  center: Point,
  wanted: Int,
  radius: Int,
  scene: ProofOnly<Scene>,
) -> (Int, List<TileIndex>) {
  proved require is_scene_of(scene, points, center), wanted >= 0, radius >= 0
  claim never panics
  claim result.0 == wanted or result.0 == radius
  claim has_tiles_within(result.1, scene, result.0 * result.0)

  columns = points.plane.x.tiles_near(center.x, wanted)
  rows = points.plane.y.tiles_near(center.y, wanted)

  // The blank tile isn't counted, or the square would never be large enough in a world that's full.
  if columns.size().checked_mul(rows.size()) is some(area) and area < points.tiles.all.size - 1 {
    near = points.tiles.find(columns, rows)
    proof square_has_tiles(scene, near, columns, rows, wanted)
    return (wanted, near)
  }

  all_columns = points.plane.x.tiles_near(center.x, radius)
  all_rows = points.plane.y.tiles_near(center.y, radius)
  all = points.tiles.find(all_columns, all_rows)
  proof square_has_tiles(scene, all, all_columns, all_rows, radius)
  (radius, all)
}

// Returns those of some tiles whose squared distance is over `inner` and at most `outer`.
fn leads_between<K: Key + Owned + Copy>(
  points: Points<K>,
  center: Point,
  tiles: [TileIndex],
  inner: i128,
  outer: i128,
  scene: ProofOnly<Scene>,
) -> List<Lead> {
  proved require is_scene_of(scene, points, center), are_stored(tiles, scene)
  proved require outer <= Int.max_value() * Int.max_value()
  claim never panics
  claim are_leads_between(result, scene, tiles, inner, outer)

  var leads = List<Lead>()
  for done, tile in tiles {
    invariant are_leads_between(leads, scene, tiles[..done], inner, outer)

    proof tile_is_in_world(scene, tile)
    address = points.tiles.all[tile].address
    nearest = Point {
      x: points.plane.x.nearest_in_tile(center.x, address.column),
      y: points.plane.y.nearest_in_tile(center.y, address.row),
    }

    prove distance_of_tile(tile, scene) == points.plane.squared_distance(center, nearest)
    distance = points.plane.squared_gap(center, nearest) else continue
    if inner < distance <= outer { leads.push(Lead { tile, distance }) }
  }

  leads
}

// Searches some tiles, nearest first, until the rest are too far away.
fn search_ring<K: Key + Owned + Copy, E>(
  points: Points<K>,
  center: Point,
  take leads: List<Lead>,
  edit best: Shortlist,
  edit answers: Answers,
  scene: ProofOnly<Scene>,
  accepts: fn(K) -> Bool fails E,
) fails E {
  proved require is_scene_of(scene, points, center), has_judged(best, scene, answers)
  proved require are_waiting(leads, scene, answers)
  claim never panics
  claim terminates
  claim if succeeds {
    has_judged(best, scene, answers)
      and best.count == old best.count
      and best.limit <= old best.limit
  }

  claim if succeeds {
    has_followed(old leads, [], scene, best.limit, answers, old answers)
  }

  claim if succeeds { were_given(answers, old answers, points.items.keys, accepts) }

  var ring = Heap.of(leads, is_nearer)
  proof ring_starts(scene, old leads, ring.items(), best.limit, answers)
  loop {
    invariant has_judged(best, scene, answers)
      and best.count == old best.count
      and best.limit <= old best.limit
    invariant is_heap(ring.items(), is_nearer) and are_waiting(ring.items(), scene, answers)
    invariant has_followed(old leads, ring.items(), scene, best.limit, answers, old answers)
    invariant were_given(answers, old answers, points.items.keys, accepts)

    decreases ring.size

    spec (waiting, was, limit) = (ring.items(), answers, best.limit)
    lead = ring.pop(is_nearer) else return
    if lead.distance > best.limit {
      proof rest_are_too_far(scene, old leads, waiting, limit, answers, old answers)
      return
    }

    prove waiting.has(lead)
    proof lead_is_new(scene, waiting, lead, answers)
    search_tile(points, center, lead.tile, edit best, edit answers, scene, accepts)
    proof lead_is_done(
      scene,
      old leads,
      waiting,
      ring.items(),
      lead,
      limit,
      best.limit,
      old answers,
      was,
      answers,
    )
  }
}

// Adds each of a tile's items that's near enough and is accepted.
fn search_tile<K: Key + Owned + Copy, E>(
  points: Points<K>,
  center: Point,
  index: TileIndex,
  edit best: Shortlist,
  edit answers: Answers,
  scene: ProofOnly<Scene>,
  accepts: fn(K) -> Bool fails E,
) fails E {
  proved require is_scene_of(scene, points, center), has_judged(best, scene, answers)
  proved require are_stored([index], scene), is_unasked(index, scene, answers)
  claim never panics
  claim terminates
  claim if succeeds {
    has_judged(best, scene, answers)
      and best.count == old best.count
      and best.limit <= old best.limit
  }

  claim if succeeds {
    has_searched(index, scene.tiles[index].size, scene, best.limit, answers, old answers)
  }

  claim if succeeds { were_given(answers, old answers, points.items.keys, accepts) }

  tile = points.tiles.all[index]
  proof tile_is_in_world(scene, index)
  origin = origin_for(points, center, tile.address)
  for slot, spot in points.arena.spots[tile.start..tile.start + tile.size] {
    invariant has_judged(best, scene, answers)
      and best.count == old best.count
      and best.limit <= old best.limit
    invariant has_searched(index, slot, scene, best.limit, answers, old answers)
    invariant were_given(answers, old answers, points.items.keys, accepts)

    spec member = tile.members[slot]
    spec (before, was) = (best, answers)
    proof scene.has_member(index, slot)
    proof slot_is_next(scene, index, slot, best.limit, answers, old answers)

    // Most of a crowd is too far away, and its spots show that at little cost.
    proof if origin is some(from) {
      spot_is_exact(from, scene.plane, center, tile.address, member)
    }

    if origin is some(from) and from.squared_gap(spot) > best.limit { continue }
    position = points.position_in(tile, slot)
    prove distance_of(member.id, scene) == points.plane.squared_distance(center, position)
    distance = points.plane.squared_gap(center, position) else continue
    if distance > best.limit { continue }
    id = points.arena.ids[tile.start + slot]
    proof item_is_in_range(scene, id)
    if ask(points.items.keys, id, edit answers, scene, accepts) {
      candidate = Candidate { id, offset: points.plane.offset(center, position), distance }
      best.add(candidate)
      proof accepting(scene, best, before, candidate, was)
    } else {
      proof refusing(scene, best, id, was)
    }

    proof slot_is_done(scene, index, slot, before.limit, best.limit, old answers, was, answers)
  }
}

// The only call of the user's test. It's about an item that's in range and hasn't been asked about.
inline fn ask<K: Key + Owned + Copy, E>(
  keys: [K],
  id: Id,
  edit answers: Answers,
  scene: ProofOnly<Scene>,
  accepts: fn(K) -> Bool fails E,
) -> Bool fails E {
  proved require id < keys.size, scene.is_near(id), not answers.has(id)

  is_accepted = accepts(keys[id])
  answers = proof_only(answers.with_entry(id, is_accepted))
  is_accepted
}

// The center, measured from a tile's corner as its spots are.
data Origin { x: Short, y: Short }

// It's none unless that gives the exact distance to each of them.
fn origin_for<K: Key + Owned + Copy>(
  points: Points<K>,
  center: Point,
  address: Address,
) -> Origin? {
  proved require points.plane.is_wrapped(center),
    points.plane.x.has_tile(address.column),
    points.plane.y.has_tile(address.row)
  claim never panics
  claim if result is some(origin) {
    points.shift == 0 and origin.measures(points.plane, center, address)
  }

  if not points.has_exact_spots() { return none }
  Origin {
    x: try points.plane.x.short_way_from(address.column, center.x),
    y: try points.plane.y.short_way_from(address.row, center.y),
  }
}

inline fn Origin.squared_gap(self, spot: Spot) -> Int {
  (across, down) = (x_of(spot) - @x, y_of(spot) - @y)
  across * across + down * down
}
