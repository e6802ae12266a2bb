// Laws about several calls, which also have the package's claims proved for Text keys. This file
// has no "pub module" line, so the package's users can't import it.

import ./spatialgrid { Grid, Point }
import ./src/distinct { is_distinct }
import ./src/visits { visits }

// Moving an item gives the same answers as removing it and inserting it again.
pub fn moving_is_reinserting(
  grid: Grid<Text>,
  key: Text,
  to: Point,
  center: Point,
  radius: Int,
) -> ProofOnly<Bool> {
  require grid.has(key)
  claim never panics
  claim succeeds and result

  var moved = grid, reinserted = grid
  moved.move(key, to)
  reinserted.remove(key)
  reinserted.insert(key, to)

  near_moved = moved.within(center, radius)
  near_reinserted = reinserted.within(center, radius)
  proof_only(
    moved.size() == reinserted.size() and every other: Text {
      moved.position(other) == reinserted.position(other)
        and near_moved.has(other) == near_reinserted.has(other)
    }
  )
}

// An item is never invisible: a query at the spot where it was put finds it.
pub fn an_item_is_found_where_it_was_put(
  edit grid: Grid<Text>,
  key: Text,
  at: Point,
  radius: Int,
) -> Bool {
  require radius >= 0
  claim succeeds and result

  if grid.has(key) { grid.move(key, at) } else { grid.insert(key, at) }
  grid.within(at, radius).has(key)
}

// If one robot can see another, the other can see it too.
pub fn nearness_is_mutual(grid: Grid<Text>, a: Text, b: Text, radius: Int) -> Bool {
  claim result

  at_a = grid.position(a) else return true
  at_b = grid.position(b) else return true
  proof grid.measures_both_ways(at_a, at_b, radius)
  grid.within(at_a, radius).has(b) == grid.within(at_b, radius).has(a)
}

// `each_within` visits the keys that `within` returns, once each, and gives the shortest step to
// each.
pub fn each_within_visits_what_is_within(
  grid: Grid<Text>,
  center: Point,
  radius: Int,
) -> ProofOnly<Bool> {
  claim result

  seen = visits(grid, center, radius)
  near = grid.within(center, radius)
  proof_only(
    is_distinct(seen.keys)
      and (every key: Text { seen.keys.has(key) == near.has(key) })
      and seen.has_offsets(grid, center)
  )
}
