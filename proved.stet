// Laws about several calls, which also have the package's claims proved for Text keys. This file
// has no "pub module" line, so the package's users can't import it.

import ./spatialgrid { Grid, Neighbour, Point }
import ./src/proofs/distinct { is_distinct }
import ./src/proofs/visits { visits }

// Moving an item gives the same answers as removing it and inserting it again.
pub fn moving_is_reinserting(
  grid: Grid<Text>,
  key: Text,
  to: Point,
  center: Point,
  radius: Int,
) -> ProofOnly<Bool> {
  require grid.has(key)
  claim never panics
  claim succeeds and result

  var moved = grid, reinserted = grid
  moved.move(key, to)
  reinserted.remove(key)
  reinserted.insert(key, to)

  near_moved = moved.within(center, radius)
  near_reinserted = reinserted.within(center, radius)
  proof_only(
    moved.size() == reinserted.size() and every other: Text {
      moved.position(other) == reinserted.position(other)
        and near_moved.has(other) == near_reinserted.has(other)
    }
  )
}

// An item is never invisible: a query at the spot where it was put finds it.
pub fn an_item_is_found_where_it_was_put(
  edit grid: Grid<Text>,
  key: Text,
  at: Point,
  radius: Int,
) -> Bool {
  require radius >= 0
  claim succeeds and result

  if grid.has(key) { grid.move(key, at) } else { grid.insert(key, at) }
  grid.within(at, radius).has(key)
}

// If one robot can see another, the other can see it too.
pub fn nearness_is_mutual(grid: Grid<Text>, a: Text, b: Text, radius: Int) -> Bool {
  claim result

  at_a = grid.position(a) else return true
  at_b = grid.position(b) else return true
  proof grid.measures_both_ways(at_a, at_b, radius)
  grid.within(at_a, radius).has(b) == grid.within(at_b, radius).has(a)
}

// `each_within` visits the keys that `within` returns, once each, and gives the shortest step to
// each.
pub fn each_within_visits_what_is_within(
  grid: Grid<Text>,
  center: Point,
  radius: Int,
) -> ProofOnly<Bool> {
  claim result

  seen = visits(grid, center, radius)
  near = grid.within(center, radius)
  proof_only(
    is_distinct(seen.keys)
      and (every key: Text { seen.keys.has(key) == near.has(key) })
      and seen.has_offsets(grid, center)
  )
}

// Two grids with the same items in the same world have the same nearest, whatever their cell sizes
// and the calls that made them. The test can be any at all, since `chosen` can have any keys.
pub fn nearest_depends_only_on_positions(
  a: Grid<Text>,
  b: Grid<Text>,
  center: Point,
  count: Int,
  radius: Int,
  chosen: Set<Text>,
) -> ProofOnly<Bool> {
  proved require a.has_same_items_as(b)
  claim never panics
  claim result

  in_a = a.nearest(center, count, radius, key => chosen.has(key))
  in_b = b.nearest(center, count, radius, key => chosen.has(key))
  prove every key: Text {
    a.squared_distance(key, center) == b.squared_distance(key, center)
      and a.is_near(key, center, radius) == b.is_near(key, center, radius)
  }

  prove every one in in_a { lists(in_b, one.key) } by {
    none_is_missed(a, in_a, in_b, center, count, one)
  }

  prove every one in in_b { lists(in_a, one.key) } by {
    none_is_missed(b, in_b, in_a, center, count, one)
  }

  proof_only(every key: Text { lists(in_a, key) == lists(in_b, key) })
}

spec fn lists(found: [Neighbour<Text>], key: Text) -> Bool {
  any neighbour in found { neighbour.key == key }
}

// If `theirs` lacked an item, it would have `count` nearer ones, which `ours` would have too.
proof fn none_is_missed(
  grid: Grid<Text>,
  ours: [Neighbour<Text>],
  theirs: [Neighbour<Text>],
  center: Point,
  count: Int,
  one: Neighbour<Text>,
) {
  require grid.are_ranked(ours, center, count), grid.are_ranked(theirs, center, count)
  require ours.has(one), grid.is_accounted_for(one.key, theirs, center, count)
  require every other in theirs { grid.is_accounted_for(other.key, ours, center, count) }
  claim lists(theirs, one.key)

  if not lists(theirs, one.key) {
    before_last = ours[..min(ours.size, count - 1)].map(neighbour => neighbour.key)

    // Each of theirs is nearer than that item, so it's among our first `count - 1`.
    prove every other in theirs { before_last.has(other.key) }
    pigeonhole(theirs, other => other.key, before_last)
  }
}

// A bird that looks for its nearest other isn't given itself, nor left alone if another is in
// range.
pub fn a_search_finds_someone_else(
  grid: Grid<Text>,
  me: Text,
  other: Text,
  center: Point,
  radius: Int,
) -> Bool {
  claim never panics
  claim terminates
  claim result

  if other == me or not grid.within(center, radius).has(other) { return true }
  found = grid.nearest(center, 1, radius, key => key != me)
  not found.is_empty() and found.all(neighbour => neighbour.key != me)
}

// An aisle never looks clear just after a robot was put in it, wherever the world's edges are.
pub fn an_aisle_with_a_robot_is_not_clear(
  edit grid: Grid<Text>,
  key: Text,
  at: Point,
  corner: Point,
  width: Int,
  height: Int,
) -> Bool {
  require 0 <= i128(at.x) - corner.x <= width, 0 <= i128(at.y) - corner.y <= height
  claim succeeds and result

  if grid.has(key) { grid.move(key, at) } else { grid.insert(key, at) }
  prove grid.is_at(key, corner, Point { x: at.x - corner.x, y: at.y - corner.y })
  grid.within_rectangle(corner, width, height).any(item => item.key == key)
}
