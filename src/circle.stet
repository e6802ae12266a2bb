// Finds the items that are in a circle, for `within` and `each_within`.

part proofs/circle, proofs/fast_paths

import ./arena { Id }
import ./axis { Axis, Span }
import ./directory { Small, TileIndex, no_tile }
import ./inland { Inland, inland_is_simple }
import ./layout
import ./plane { Plane, Point }
import ./points { Points }
import ./proofs/distinct { is_distinct }
import ./proofs/scene { Scene, scene_is_valid, scene_of }
import ./sieve { FromTile, Radius }
import ./tile { Address, Tile, max_side }
import ./tiles { Tiles, are_tiles_in }
import ./window { Log, Run, Sighting, Window, report }

// Measuring this many items is quicker than working out which tiles are near.
const few_items = 16

// Calls `visit` with the id and the offset of each item within `radius` of a center.
internal inline fn each_within<K: Key + Owned + Copy, E>(
  points: Points<K>,
  center: Point,
  radius: Int,
  edit log: Log,
  visit: fn(Id, Point) fails E,
) fails E {
  proved require points.is_valid(), log.is_empty()
  spec scene = scene_of(points, points.plane.wrap(center), radius)
  claim if succeeds { is_answered_by(scene, log) }

  proof scene_is_valid(points, scene.center, radius)
  inland = points.inland
  if 0 <= radius <= inland.cell_size and inland.has(center, radius) {
    window_around(points.tiles, inland, center, radius, proof_only(scene))
      .each(points.arena, points.id_count(), edit log, visit)
  } else if radius >= 0 {
    each_in_spans(points, points.plane.wrap(center), radius, edit log, visit)
  }
}

// The usual query is inland and has a radius of up to a cell, so its circle is in two by two tiles.
inline fn window_around(
  tiles: Tiles,
  inland: Inland,
  center: Point,
  radius: Radius,
  scene: ProofOnly<Scene>,
) -> Window {
  proved require scene.is_valid(),
    scene.tiles == tiles.all,
    scene.center == center,
    scene.radius == radius
  proved require tiles.is_valid(), inland == Inland.of(scene.plane), radius <= inland.cell_size
  proved require inland.has(center, radius), layout.has_shift(scene.plane, scene.shift)
  claim never panics
  claim result.is_in(scene.arena) and is_answered_by(scene, result.sightings(scene.arena))

  proof inland_is_simple(scene.plane, center, radius)
  side = 2 * inland.cell_size
  (column, x) = inland.tile_before(center.x, radius)
  (row, y) = inland.tile_before(center.y, radius)
  var runs = [
    run_at(tiles, column, row, x, y, scene),
    run_at(tiles, column + 1, row, x - side, y, scene),
    run_at(tiles, column, row + 1, x, y - side, scene),
    run_at(tiles, column + 1, row + 1, x - side, y - side, scene),
  ]

  // A smaller circle may not reach the second column or the second row.
  spec var has_right = true
  spec var has_down = true
  if radius < inland.cell_size {
    reaches_right = x + radius >= side
    reaches_down = y + radius >= side
    runs[1].size *= u32(reaches_right)
    runs[2].size *= u32(reaches_down)
    runs[3].size *= u32(reaches_right & reaches_down)
    spec has_right = reaches_right
    spec has_down = reaches_down
  }

  spec searched = corner_tiles(tiles, column, row, has_right, has_down)
  proof corner_tiles_cover(scene, tiles, column, row, has_right, has_down)
  proof is_answered(scene, searched)
  prove sightings_at(scene, no_tile).is_empty()

  proof has_four(scene, searched)
  Window { runs, radius }
}

inline fn run_at(
  tiles: Tiles,
  column: Small,
  row: Small,
  x: FromTile,
  y: FromTile,
  scene: ProofOnly<Scene>,
) -> Run {
  proved require scene.is_valid(), scene.tiles == tiles.all, tiles.is_valid(), scene.shift == 0
  proved require 0 <= scene.radius <= sieve.max_radius
  proved require is_clear(scene.plane.x, scene.center.x, scene.radius),
    is_clear(scene.plane.y, scene.center.y, scene.radius)
  proved require x == scene.center.x - 2 * column * scene.plane.x.cell_size
  proved require y == scene.center.y - 2 * row * scene.plane.y.cell_size
  spec index = tiles.index_at(Address { column, row })
  claim never panics
  claim result.is_in(scene.arena)
  claim result.sightings(scene.arena, scene.radius, result.size) == sightings_at(scene, index)

  (start, size) = tiles.run_at(column, row)
  run = Run { start, size, bias: sieve.bias_for(x, y) }
  proof {
    // The circle is clear of the edges, so x and y measure it from this tile.
    measures_inland(scene.plane.x, scene.center.x, scene.radius, column, x)
    sifts_exactly(scene, index, run, x, y, scene.radius, size)
  }

  run
}

// The general search, which takes any radius and any cell size. Its center is wrapped.
fn each_in_spans<K: Key + Owned + Copy, E>(
  points: Points<K>,
  center: Point,
  radius: Int,
  edit log: Log,
  visit: fn(Id, Point) fails E,
) fails E {
  proved require points.is_valid(), points.plane.is_wrapped(center), radius >= 0, log.is_empty()
  spec scene = scene_of(points, center, radius)
  claim if succeeds { is_answered_by(scene, log) }

  proof scene_is_valid(points, center, radius)
  if points.items.keys.size <= few_items {
    spec every_tile = indexes_below(points.tiles.all.size)
    for index in 0..points.tiles.all.size {
      invariant log == sightings_in(scene, every_tile[..index])

      each_in_tile(points, index, center, radius, edit log, visit)
    }

    proof is_answered_by_all(scene)
    return
  }

  columns = points.plane.x.tiles_near(center.x, radius)
  rows = points.plane.y.tiles_near(center.y, radius)
  nearby = points.tiles.find(columns, rows)
  proof spans_cover(scene, nearby, columns, rows)
  sieve_radius = sieve_radius_for(points, radius) else {
    for done, index in nearby {
      invariant log == sightings_in(scene, nearby[..done])

      each_in_tile(points, index, center, radius, edit log, visit)
    }

    return
  }

  var done: Size = 0
  while done < nearby.size {
    invariant done <= nearby.size and log == sightings_in(scene, nearby[..done])

    group = nearby[done..min(done + 4, nearby.size)]
    window = window_of(points, group, center, sieve_radius, proof_only(scene))
    if points.has_exact_spots() {
      window.each(points.arena, points.id_count(), edit log, visit)
    } else {
      each_checked(points, window, center, radius, edit log, visit)
    }

    prove nearby[..done + group.size] == nearby[..done] + group
    done += group.size
  }
}

// Measures the distance to each of a tile's items, whatever the radius.
inline fn each_in_tile<K: Key + Owned + Copy, E>(
  points: Points<K>,
  index: Size,
  center: Point,
  radius: Int,
  edit log: Log,
  visit: fn(Id, Point) fails E,
) fails E {
  spec scene = scene_of(points, center, radius)
  proved require points.is_valid(), scene.is_valid(), radius >= 0, index < points.tiles.all.size
  claim if succeeds { log == old log + sightings_at(scene, index) }

  tile = points.tiles.all[index]
  for slot in 0..tile.size {
    invariant log == old log + sightings_among(scene, tile, slot)

    proof scene.has_member(index, slot)
    position = points.position_in(tile, slot)
    prove points.plane.is_wrapped(center) and points.plane.is_wrapped(position)
    if points.plane.is_within(center, position, radius) {
      report(
        points.arena.ids[tile.start + slot],
        points.plane.offset(center, position),
        edit log,
        visit,
      )
    }
  }
}

// Measures the distance to each item that a window lets through, since their spots are rounded.
inline fn each_checked<K: Key + Owned + Copy, E>(
  points: Points<K>,
  window: Window,
  center: Point,
  radius: Int,
  edit log: Log,
  visit: fn(Id, Point) fails E,
) fails E {
  spec scene = scene_of(points, center, radius)
  proved require scene.is_valid(), scene.positions == points.items.positions, radius >= 0
  proved require window.is_in(points.arena), are_items(scene, window.sightings(points.arena))
  claim if succeeds {
    log == old log + checked(scene, window.sightings(points.arena))
  }

  proof scene.has_homes()
  var candidates: Log = proof_only([])
  window.each(points.arena, points.id_count(), edit candidates, (id, _) => {
    invariant log == old log + checked(scene, candidates)

    position = points.items.positions[id]
    prove points.plane.is_wrapped(center) and points.plane.is_wrapped(position)
    if points.plane.is_within(center, position, radius) {
      report(id, points.plane.offset(center, position), edit log, visit)
    }
  })
}

fn window_of<K: Key + Owned + Copy>(
  points: Points<K>,
  group: [TileIndex],
  center: Point,
  radius: Radius,
  scene: ProofOnly<Scene>,
) -> Window {
  proved require scene.is_valid(), scene.tiles == points.tiles.all, scene.plane == points.plane
  proved require scene.shift == points.shift, scene.center == center, is_sifted_with(scene, radius)
  proved require group.size <= 4, every index in group { is_nearby(scene, index) }
  claim never panics
  claim result.is_in(scene.arena)
    and yields(scene, result.sightings(scene.arena), sightings_in(scene, group))

  prove scene.arena.stores(scene.tiles) and layout.has_shift(scene.plane, scene.shift)
  var runs = [Run {}; 4]
  for corner, index in group {
    // Each run so far gives its tile's items that are in range, and the rest are empty.
    invariant every i in 0..4 {
      runs[i].is_in(scene.arena)
        and if i < corner {
          yields(
            scene,
            runs[i].sightings(scene.arena, radius, runs[i].size),
            sightings_at(scene, group[i]),
          )
        } else {
          runs[i].size == 0
        }
    }

    tile = points.tiles.all[index]
    proof measures_nearby(scene, index, radius)
    x = from_tile_start(points.plane.x, center.x, tile.address.column, points.shift)
    y = from_tile_start(points.plane.y, center.y, tile.address.row, points.shift)
    runs[corner] = Run { start: tile.start, size: tile.size, bias: sieve.bias_for(x, y) }
    proof sifts_nearby(scene, index, runs[corner], radius)
  }

  window = Window { runs, radius }
  proof joins_runs(scene, window, group)
  window
}

// Returns a radius in the units of spots that passes each item that's within `radius`. It's none if
// that's too large to sieve, or if a tile's items could be near in both directions round the world.
fn sieve_radius_for<K: Key + Owned + Copy>(points: Points<K>, radius: Int) -> Radius? {
  proved require layout.has_shift(points.plane, points.shift), radius >= 0
  claim never panics
  claim if result is some(sifted) { is_sieve_radius(points.plane, points.shift, radius, sifted) }

  if not (has_one_way(points.plane.x, radius) and has_one_way(points.plane.y, radius)) {
    return none
  }

  // Rounding takes less than 1 off the radius, and adds less than the root of 2 to a distance.
  Radius.of(if points.has_exact_spots() { radius } else { (radius >> points.shift) + 3 })
}

// Whether an axis is long enough that a circle can reach a tile by only one way round.
fn has_one_way(axis: Axis, radius: Int) -> Bool {
  period = axis.period else return true
  i128(axis.cell_size) * 2 + radius <= period / 2
}

// Measures a center from the start of a tile that's near it, in the units of spots.
fn from_tile_start(axis: Axis, center: Int, tile: Int, shift: Int) -> FromTile {
  proved require can_measure(axis, tile, center, shift)
  claim never panics
  claim result == from_start(axis, tile, center) >> shift

  start = axis.tile_start(tile)
  step = if axis.period is none { center - start } else { i128(axis.offset(Int(start), center)) }
  FromTile(Int(step >> shift))
}
