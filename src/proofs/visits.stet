// Collects what `each_within` visits, for its law in proved.stet.

import ../axis
import ../circle
import ../grid { Grid }
import ../plane { Point }
import ../window { Log, Sighting }
import ./distinct { is_distinct }
import ./scene { scene_is_valid, scene_of }

// The arguments of each visit, in order.
pub data Visits { keys: List<Text> = [], offsets: List<Point> = [] }

pub spec fn Visits.has_offsets(self, grid: Grid<Text>, center: Point) -> Bool {
  @offsets.size == @keys.size and every i, key in @keys { grid.is_offset(key, center, @offsets[i]) }
}

// Returns what `each_within` visits. A closure's invariant can't name the log that's inside that
// call, so the proof goes by way of `each_logged`, which makes the same visits.
pub fn visits(grid: Grid<Text>, center: Point, radius: Int) -> Visits {
  claim same as logged_visits

  collect(grid, center, radius, is_logged: false)
}

fn logged_visits(grid: Grid<Text>, center: Point, radius: Int) -> Visits {
  claim never panics
  claim terminates
  claim every key: Text { result.keys.has(key) == grid.is_near(key, center, radius) }
  claim is_distinct(result.keys) and result.has_offsets(grid, center)

  collect(grid, center, radius, is_logged: true)
}

// The prover only lines two searches up if they're given the very same closure, so both use this.
inline fn collect(grid: Grid<Text>, center: Point, radius: Int, is_logged: Bool) -> Visits {
  claim if is_logged {
    is_distinct(result.keys)
      and (every key: Text { result.keys.has(key) == grid.is_near(key, center, radius) })
      and result.has_offsets(grid, center)
  }

  var seen = Visits {}, log: Log = proof_only([])
  search(grid, center, radius, is_logged, edit log, (key, offset) => {
    invariant not is_logged or seen.agrees_with(log, grid)

    seen.keys.push(key)
    seen.offsets.push(offset)
  })

  proof if is_logged {
    grid.log_has_near_keys(center, radius, log, seen.keys)
    prove every i, key in seen.keys { grid.is_offset(key, center, seen.offsets[i]) } by {
      sighting_has_offset(grid, center, radius, log[i], key, seen.offsets[i])
    }
  }

  seen
}

inline fn search(
  grid: Grid<Text>,
  center: Point,
  radius: Int,
  is_logged: Bool,
  edit log: Log,
  visit: fn(Text, Point),
) {
  if is_logged {
    grid.each_logged(center, radius, edit log, visit)
  } else {
    grid.each_within(center, radius, visit)
  }
}

spec fn Visits.agrees_with(self, log: [Sighting], grid: Grid<Text>) -> Bool {
  @keys.size == @offsets.size == log.size and every i, sighting in log {
    grid.points.items.keys.get(sighting.id) == @keys[i]
      and sighting.x == @offsets[i].x
      and sighting.y == @offsets[i].y
  }
}

proof fn sighting_has_offset(
  grid: Grid<Text>,
  center: Point,
  radius: Int,
  sighting: Sighting,
  key: Text,
  offset: Point,
) {
  spec plane = grid.points.plane
  spec scene = scene_of(grid.points, plane.wrap(center), radius)

  require circle.is_due(scene, sighting), grid.points.items.keys.get(sighting.id) == key
  require sighting.x == offset.x, sighting.y == offset.y

  claim grid.is_offset(key, center, offset)

  scene_is_valid(grid.points, scene.center, radius)
  scene.has_homes()
  position = scene.positions[sighting.id]
  axis.step_is_shortest_from(plane.x, center.x, scene.center.x, position.x)
  axis.step_is_shortest_from(plane.y, center.y, scene.center.y, position.y)
}
