// Laws about several calls, for Text keys. They rest on Grid's claims, so while those are only
// tested, these are too (proved.tests). This file has no "pub module" line, so the package's users
// can't import it.

import ./spatialgrid { Grid, Point }

// Moving an item gives the same answers as removing it and inserting it again.
pub fn moving_is_reinserting(
  grid: Grid<Text>,
  key: Text,
  to: Point,
  center: Point,
  radius: Int,
) -> Bool {
  require grid.has(key)
  tested claim succeeds and result

  var moved = grid, reinserted = grid
  moved.move(key, to)
  reinserted.remove(key)
  reinserted.insert(key, to)

  moved.size() == reinserted.size()
    and moved.position(key) == reinserted.position(key)
    and moved.within(center, radius).sorted() == reinserted.within(center, radius).sorted()
}

// An item is never invisible: a query at the spot where it was put finds it.
pub fn an_item_is_found_where_it_was_put(
  edit grid: Grid<Text>,
  key: Text,
  at: Point,
  radius: Int,
) -> Bool {
  require radius >= 0
  tested claim succeeds and result

  if grid.has(key) { grid.move(key, at) } else { grid.insert(key, at) }
  grid.within(at, radius).has(key)
}

// If one robot can see another, the other can see it too.
pub fn nearness_is_mutual(grid: Grid<Text>, a: Text, b: Text, radius: Int) -> Bool {
  tested claim result

  at_a = grid.position(a) else return true
  at_b = grid.position(b) else return true
  grid.within(at_a, radius).has(b) == grid.within(at_b, radius).has(a)
}

// `each_within` visits the keys that `within` returns, in the same order.
pub fn visited_keys(grid: Grid<Text>, center: Point, radius: Int) -> List<Text> {
  tested claim same as returned_keys

  var keys = List<Text>()
  grid.each_within(center, radius, (key, _) => keys.push(key))
  keys
}

fn returned_keys(grid: Grid<Text>, center: Point, radius: Int) -> List<Text> {
  grid.within(center, radius)
}
