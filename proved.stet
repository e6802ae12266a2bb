// Laws about several calls, which also have the package's claims proved for Text keys. This file
// has no "pub module" line, so the package's users can't import it.

import ./spatialgrid { Grid, Point }
import ./src/axis
import ./src/distinct { is_distinct }
import ./src/scene { scene_of }
import ./src/window { Log, Sighting }

// Moving an item gives the same answers as removing it and inserting it again.
pub fn moving_is_reinserting(
  grid: Grid<Text>,
  key: Text,
  to: Point,
  center: Point,
  radius: Int,
) -> ProofOnly<Bool> {
  require grid.has(key)
  claim never panics
  claim succeeds and result

  var moved = grid, reinserted = grid
  moved.move(key, to)
  reinserted.remove(key)
  reinserted.insert(key, to)

  near_moved = moved.within(center, radius)
  near_reinserted = reinserted.within(center, radius)
  proof_only(
    moved.size() == reinserted.size() and every other: Text {
      moved.position(other) == reinserted.position(other)
        and near_moved.has(other) == near_reinserted.has(other)
    }
  )
}

// An item is never invisible: a query at the spot where it was put finds it.
pub fn an_item_is_found_where_it_was_put(
  edit grid: Grid<Text>,
  key: Text,
  at: Point,
  radius: Int,
) -> Bool {
  require radius >= 0
  claim succeeds and result

  if grid.has(key) { grid.move(key, at) } else { grid.insert(key, at) }
  grid.within(at, radius).has(key)
}

// If one robot can see another, the other can see it too.
pub fn nearness_is_mutual(grid: Grid<Text>, a: Text, b: Text, radius: Int) -> Bool {
  claim result

  at_a = grid.position(a) else return true
  at_b = grid.position(b) else return true
  proof axis.distance_is_symmetric(grid.points.plane.x, at_a.x, at_b.x)
  proof axis.distance_is_symmetric(grid.points.plane.y, at_a.y, at_b.y)
  grid.within(at_a, radius).has(b) == grid.within(at_b, radius).has(a)
}

// The hash table has an entry only for a tile that holds an item.
pub proof fn nothing_empty_is_stored(grid: Grid<Text>) {
  spec tiles = grid.points.tiles
  claim every index in tiles.directory.stored() {
    index < tiles.all.size and tiles.all[index].size > 0
  }
}

// However far apart the items are, and however many there once were, the lists that arrange them
// are no longer than their number calls for. This doesn't count a list's spare capacity.
pub proof fn empty_space_costs_nothing(grid: Grid<Text>) {
  claim grid.points.tiles.all.size <= 4 * grid.size() + 9
  claim grid.points.tiles.directory.slot_count() <= 32 * grid.size() + 73
  claim grid.points.arena.size() <= 3 * grid.size() + 34
}

// `each_within` visits the keys that `within` returns, once each, and gives the shortest step to
// each.
pub fn each_within_visits_what_is_within(
  grid: Grid<Text>,
  center: Point,
  radius: Int,
) -> ProofOnly<Bool> {
  claim result

  seen = visits(grid, center, radius)
  near = grid.within(center, radius)
  proof_only(
    is_distinct(seen.keys)
      and (every key: Text { seen.keys.has(key) == near.has(key) })
      and seen.has_offsets(grid, center)
  )
}

// The arguments of each visit, in order.
data Visits { keys: List<Text> = [], offsets: List<Point> = [] }

spec fn Visits.has_offsets(self, grid: Grid<Text>, center: Point) -> Bool {
  @offsets.size == @keys.size and every i, key in @keys { grid.is_offset(key, center, @offsets[i]) }
}

// Returns what `each_within` visits. A closure's invariant can't name the log that's inside that
// call, so the proof goes by way of `each_logged`, which makes the same visits.
fn visits(grid: Grid<Text>, center: Point, radius: Int) -> Visits {
  claim same as logged_visits

  collect(grid, center, radius, is_logged: false)
}

fn logged_visits(grid: Grid<Text>, center: Point, radius: Int) -> Visits {
  claim never panics
  claim terminates
  claim every key: Text { result.keys.has(key) == grid.is_near(key, center, radius) }
  claim is_distinct(result.keys) and result.has_offsets(grid, center)

  collect(grid, center, radius, is_logged: true)
}

// The prover only lines two searches up if they're given the very same closure, so both use this.
inline fn collect(grid: Grid<Text>, center: Point, radius: Int, is_logged: Bool) -> Visits {
  claim if is_logged {
    is_distinct(result.keys)
      and (every key: Text { result.keys.has(key) == grid.is_near(key, center, radius) })
      and result.has_offsets(grid, center)
  }

  var seen = Visits {}, log: Log = proof_only([])
  search(grid, center, radius, is_logged, edit log, (key, offset) => {
    invariant not is_logged or seen.agrees_with(log, grid)

    seen.keys.push(key)
    seen.offsets.push(offset)
  })

  proof if is_logged {
    grid.log_has_near_keys(center, radius, log, seen.keys)
    prove every i, key in seen.keys { grid.is_offset(key, center, seen.offsets[i]) } by {
      sighting_has_offset(grid, center, radius, log[i], key, seen.offsets[i])
    }
  }

  seen
}

inline fn search(
  grid: Grid<Text>,
  center: Point,
  radius: Int,
  is_logged: Bool,
  edit log: Log,
  visit: fn(Text, Point),
) {
  if is_logged {
    grid.each_logged(center, radius, edit log, visit)
  } else {
    grid.each_within(center, radius, visit)
  }
}

spec fn Visits.agrees_with(self, log: [Sighting], grid: Grid<Text>) -> Bool {
  @keys.size == @offsets.size == log.size and every i, sighting in log {
    grid.points.items.keys.get(sighting.id) == @keys[i]
      and sighting.x == @offsets[i].x
      and sighting.y == @offsets[i].y
  }
}

proof fn sighting_has_offset(
  grid: Grid<Text>,
  center: Point,
  radius: Int,
  sighting: Sighting,
  key: Text,
  offset: Point,
) {
  spec plane = grid.points.plane
  spec view = scene_of(grid.points, plane.wrap(center), radius)

  require view.is_due(sighting), grid.points.items.keys.get(sighting.id) == key
  require sighting.x == offset.x, sighting.y == offset.y

  claim grid.is_offset(key, center, offset)

  scene.scene_is_valid(grid.points, view.center, radius)
  view.has_homes()
  position = view.positions[sighting.id]
  prove grid.position(key) == position
  axis.step_is_shortest_from(plane.x, center.x, view.center.x, position.x)
  axis.step_is_shortest_from(plane.y, center.y, view.center.y, position.y)
}
