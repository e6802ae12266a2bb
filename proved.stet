// Laws about several calls, which also have the package's claims proved for Text keys. This file
// has no "pub module" line, so the package's users can't import it.

import ./spatialgrid { Grid, Point }
import ./src/axis

// Moving an item gives the same answers as removing it and inserting it again.
pub fn moving_is_reinserting(
  grid: Grid<Text>,
  key: Text,
  to: Point,
  center: Point,
  radius: Int,
) -> ProofOnly<Bool> {
  require grid.has(key)
  claim succeeds and result

  var moved = grid, reinserted = grid
  moved.move(key, to)
  reinserted.remove(key)
  reinserted.insert(key, to)

  near_moved = moved.within(center, radius)
  near_reinserted = reinserted.within(center, radius)
  proof_only(
    moved.size() == reinserted.size() and every other: Text {
      moved.position(other) == reinserted.position(other)
        and near_moved.has(other) == near_reinserted.has(other)
    }
  )
}

// An item is never invisible: a query at the spot where it was put finds it.
pub fn an_item_is_found_where_it_was_put(
  edit grid: Grid<Text>,
  key: Text,
  at: Point,
  radius: Int,
) -> Bool {
  require radius >= 0
  claim succeeds and result

  if grid.has(key) { grid.move(key, at) } else { grid.insert(key, at) }
  grid.within(at, radius).has(key)
}

// If one robot can see another, the other can see it too.
pub proof fn nearness_is_mutual(grid: Grid<Text>, a: Text, b: Text, radius: Int) {
  claim if grid.position(a) is some(at_a) and grid.position(b) is some(at_b) {
    grid.within(at_a, radius).has(b) == grid.within(at_b, radius).has(a)
  }

  // Each axis measures the same distance in both directions.
  if grid.position(a) is some(at_a) and grid.position(b) is some(at_b) {
    axis.distance_is_symmetric(grid.plane.x, at_a.x, at_b.x)
    axis.distance_is_symmetric(grid.plane.y, at_a.y, at_b.y)
  }
}

// `each_within` visits the keys that `within` returns, in the same order.
pub fn visited_keys(grid: Grid<Text>, center: Point, radius: Int) -> List<Text> {
  claim same as returned_keys

  var keys = List<Text>()
  grid.each_within(center, radius, (key, _) => keys.push(key))
  keys
}

fn returned_keys(grid: Grid<Text>, center: Point, radius: Int) -> List<Text> {
  grid.within(center, radius)
}
