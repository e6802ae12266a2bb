// Why the fast paths of a circle's search find what measuring each item would. They sift spots in
// place of positions, and the usual query looks in just two by two tiles.

part of circle

// Whether `from_start` is a center's distance from a tile's start, by the way round that matters.
spec fn measures(axis: Axis, center: Int, radius: Int, tile: Int, from_start: Int) -> Bool {
  opaque

  every coordinate: Int {
    if axis.is_wrapped(coordinate) and axis.tile_of(coordinate) == tile {
      direct = axis.in_tile(coordinate) - from_start
      step = axis.step(center, coordinate)
      step == direct or (max(step, -step) > radius and max(direct, -direct) > radius)
    }
  }
}

spec fn is_clear(axis: Axis, center: Int, radius: Int) -> Bool {
  axis.is_wrapped(center - radius) and axis.is_wrapped(center + radius)
}

// A circle that's clear of the edges can be measured as if nothing wrapped.
proof fn measures_inland(axis: Axis, center: Int, radius: Int, tile: Int, from_start: Int) {
  require radius >= 0, is_clear(axis, center, radius)
  require from_start == center - 2 * tile * axis.cell_size
  claim measures(axis, center, radius, tile, from_start)
}

// Whether an axis is long enough that a circle can reach a tile by only one way round.
spec fn is_long(axis: Axis, radius: Int) -> Bool {
  if axis.period is some(period) { 2 * axis.cell_size + radius <= period / 2 } else { true }
}

proof fn measures_near(axis: Axis, center: Int, radius: Int, tile: Int) {
  spec start = 2 * tile * axis.cell_size

  require radius >= 0, is_long(axis, radius), axis.is_wrapped(center), axis.is_wrapped(start)
  require axis.is_near(start, 2 * axis.cell_size, center, radius)

  claim -radius <= axis.step(start, center) < 2 * axis.cell_size + radius
  claim measures(axis, center, radius, tile, axis.step(start, center))
}

// Whether the center is (x, y) from a tile's corner.
spec fn is_measured(scene: Scene, tile: Tile, x: Int, y: Int) -> Bool {
  measures(scene.plane.x, scene.center.x, scene.radius, tile.address.column, x)
    and measures(scene.plane.y, scene.center.y, scene.radius, tile.address.row, y)
}

// Then a member's distance can be worked out inside the tile.
proof fn measures_member(scene: Scene, index: Int, slot: Int, x: Int, y: Int) {
  require scene.is_valid(),
    scene.radius >= 0,
    0 <= index < scene.tiles.size,
    0 <= slot < scene.tiles[index].members.size
  require is_measured(scene, scene.tiles[index], x, y)

  spec member = scene.tiles[index].members[slot]
  spec dx = scene.plane.x.in_tile(member.position.x) - x
  spec dy = scene.plane.y.in_tile(member.position.y) - y
  claim scene.is_near(member.id) == (dx * dx + dy * dy <= scene.radius * scene.radius)
  claim if scene.is_near(member.id) {
    scene.sighting(member.id) == Sighting { id: member.id, x: dx, y: dy }
  }

  position = member.position
  prove scene.plane.is_wrapped(position)
    and layout.is_address_of(scene.tiles[index].address, scene.plane, position)
  axis.step_is_shortest(scene.plane.x, scene.center.x, position.x)
  step_x = scene.plane.x.step(scene.center.x, position.x)
  step_y = scene.plane.y.step(scene.center.y, position.y)
  prove step_x == dx or (max(step_x, -step_x) > scene.radius and max(dx, -dx) > scene.radius)

  // As along x, the step is the direct one, or else both are out of range.
  prove step_y == dy or (max(step_y, -step_y) > scene.radius and max(dy, -dy) > scene.radius)
  fits_square(step_x, step_y, scene.radius)
  fits_square(dx, dy, scene.radius)
}

proof fn fits_square(x: Int, y: Int, radius: Int) {
  require radius >= 0
  claim if x * x + y * y <= radius * radius { max(x, -x) <= radius and max(y, -y) <= radius }
}

// Whether a run has a tile's entries, and the center at (x, y) in the units of spots.
spec fn is_run_for(run: Run, tile: Tile, x: FromTile, y: FromTile) -> Bool {
  run.size == tile.size
    and (run.size == 0 or run.start == tile.start)
    and run.bias == sieve.bias_for(x, y)
}

// If spots are exact, sifting a run finds just its tile's items that are in range.
proof fn sifts_exactly(
  scene: Scene,
  index: Int,
  run: Run,
  x: FromTile,
  y: FromTile,
  radius: Radius,
  count: Int,
) {
  require scene.is_valid(),
    scene.shift == 0,
    radius == scene.radius,
    0 <= index < scene.tiles.size,
    count <= run.size
  require is_run_for(run, scene.tiles[index], x, y),
    run.size == 0 or is_measured(scene, scene.tiles[index], x, y)
  claim run.sightings(scene.arena, radius, count)
    == sightings_among(scene, scene.tiles[index], count)

  if count > 0 {
    sifts_exactly(scene, index, run, x, y, radius, count - 1)
    measures_member(scene, index, count - 1, x, y)
    member = scene.tiles[index].members[count - 1]
    prove layout.is_spot_of(member.spot, scene.plane, 0, member.position)
    sieve.sieve_is_exact(member.spot, x, y, radius)
  }
}

// What's left of some candidates once their true distances have been measured.
spec fn checked(scene: Scene, candidates: [Sighting]) -> [Sighting] {
  candidates.flat_map(candidate => if scene.is_near(candidate.id) {
    [scene.sighting(candidate.id)]
  } else {
    []
  })
}

spec fn are_items(scene: Scene, candidates: [Sighting]) -> Bool {
  every candidate in candidates { 0 <= candidate.id < scene.positions.size }
}

// If spots are rounded, sifting with a wider radius passes all of those items, among others.
proof fn sifts_roughly(
  scene: Scene,
  index: Int,
  run: Run,
  x: Int,
  y: Int,
  radius: Radius,
  count: Int,
) {
  require scene.is_valid(),
    0 < scene.shift < 64,
    scene.radius >= 0,
    radius == (scene.radius >> scene.shift) + 3
  require 0 <= index < scene.tiles.size,
    count <= run.size,
    is_measured(scene, scene.tiles[index], x, y)
  require fits_sieve(x >> scene.shift), fits_sieve(y >> scene.shift)
  require is_run_for(run, scene.tiles[index], x >> scene.shift, y >> scene.shift)
  claim checked(scene, run.sightings(scene.arena, radius, count))
    == sightings_among(scene, scene.tiles[index], count)
  claim are_items(scene, run.sightings(scene.arena, radius, count))

  if count > 0 {
    sifts_roughly(scene, index, run, x, y, radius, count - 1)
    scene.has_member(index, count - 1)
    measures_member(scene, index, count - 1, x, y)
    member = scene.tiles[index].members[count - 1]
    prove layout.is_spot_of(member.spot, scene.plane, scene.shift, member.position)
    sieve.sieve_is_exact(member.spot, x >> scene.shift, y >> scene.shift, radius)
    if scene.is_near(member.id) {
      rounding_loses_nothing(
        scene.plane.x.in_tile(member.position.x),
        scene.plane.y.in_tile(member.position.y),
        x,
        y,
        scene.radius,
        scene.shift,
      )
      prove run.is_hit(scene.arena, radius, count - 1)
    }
  }
}

// Whether a number is a `FromTile`.
spec fn fits_sieve(n: Int) -> Bool { -max_side <= n < max_side + sieve.max_radius }

proof fn rounding_loses_nothing(item_x: Int, item_y: Int, x: Int, y: Int, radius: Int, shift: Int) {
  require 0 <= shift < 64, radius >= 0
  require (item_x - x) * (item_x - x) + (item_y - y) * (item_y - y) <= radius * radius

  spec across = (item_x >> shift) - (x >> shift)
  spec down = (item_y >> shift) - (y >> shift)
  spec wider = (radius >> shift) + 3
  claim across * across + down * down <= wider * wider

  unit = 1 << shift

  // Rounding moves each coordinate by less than a unit, and the radius has two units to spare.
  prove wider * unit >= radius + 2 * unit
  square_grows(across * unit, item_x - x, unit, radius)
  square_grows(down * unit, item_y - y, unit, radius)
  prove (wider * unit) * (wider * unit) >= (radius + 2 * unit) * (radius + 2 * unit)
}

proof fn square_grows(rounded: Int, exact: Int, unit: Int, radius: Int) {
  require -unit <= rounded - exact <= unit, max(exact, -exact) <= radius
  claim rounded * rounded <= exact * exact + 2 * radius * unit + unit * unit
}

// The tiles of the usual query, which may leave out the second column or the second row.
spec fn corner_tiles(
  tiles: Tiles,
  column: Small,
  row: Small,
  has_right: Bool,
  has_down: Bool,
) -> [TileIndex] {
  [
    tiles.index_at(Address { column, row }),
    if has_right { tiles.index_at(Address { column: column + 1, row }) } else { no_tile },
    if has_down { tiles.index_at(Address { column, row: row + 1 }) } else { no_tile },
    if has_right and has_down {
      tiles.index_at(Address { column: column + 1, row: row + 1 })
    } else {
      no_tile
    },
  ]
}

// Whether a circle is inside one tile of an axis, or that and the next.
spec fn fits_in_tiles(axis: Axis, center: Int, radius: Int, tile: Int, has_next: Bool) -> Bool {
  side = 2 * axis.cell_size
  is_clear(axis, center, radius)
    and radius
      <= center - 2 * tile * axis.cell_size
      < (if has_next { 2 * side } else { side }) - radius
}

proof fn is_in_first_or_next(
  axis: Axis,
  center: Int,
  radius: Int,
  tile: Int,
  has_next: Bool,
  coordinate: Int,
) {
  require fits_in_tiles(axis, center, radius, tile, has_next), axis.is_wrapped(coordinate)
  require axis.distance(center, coordinate) <= radius
  claim axis.tile_of(coordinate) == tile or (has_next and axis.tile_of(coordinate) == tile + 1)
}

proof fn corner_tiles_cover(
  scene: Scene,
  tiles: Tiles,
  column: Small,
  row: Small,
  has_right: Bool,
  has_down: Bool,
) {
  require scene.is_valid(), scene.tiles == tiles.all, tiles.is_valid()
  require fits_in_tiles(scene.plane.x, scene.center.x, scene.radius, column, has_right)
  require fits_in_tiles(scene.plane.y, scene.center.y, scene.radius, row, has_down)

  spec searched = corner_tiles(tiles, column, row, has_right, has_down)
  claim is_covered_by(scene, searched)

  scene.has_homes()
  prove every id, home in scene.homes {
    if scene.is_near(id) { searched.has(home.tile) }
  } by {
    is_in_first_or_next(
      scene.plane.x,
      scene.center.x,
      scene.radius,
      column,
      has_right,
      scene.positions[id].x,
    )
    is_in_first_or_next(
      scene.plane.y,
      scene.center.y,
      scene.radius,
      row,
      has_down,
      scene.positions[id].y,
    )
  }
}

proof fn has_four(scene: Scene, searched: [TileIndex]) {
  require searched.size <= 4
  claim sightings_in(scene, searched)
    == sightings_of(scene, searched, 0)
      + sightings_of(scene, searched, 1)
      + sightings_of(scene, searched, 2)
      + sightings_of(scene, searched, 3)

  // Each of the five sizes can be written out.
  cases searched.size
}

spec fn sightings_of(scene: Scene, searched: [TileIndex], corner: Int) -> [Sighting] {
  if searched.get(corner) is some(index) { sightings_at(scene, index) } else { [] }
}

spec fn is_sifted_with(scene: Scene, radius: Radius) -> Bool {
  is_sieve_radius(scene.plane, scene.shift, scene.radius, radius)
}

spec fn is_sieve_radius(plane: Plane, shift: Int, radius: Int, sifted: Radius) -> Bool {
  radius >= 0
    and 0 <= shift < 64
    and is_long(plane.x, radius)
    and is_long(plane.y, radius)
    and sifted == if shift == 0 { radius } else { (radius >> shift) + 3 }
}

// Whether what a sieve passed is, or can be checked to give, the sightings that are due.
spec fn yields(scene: Scene, sifted: [Sighting], due: [Sighting]) -> Bool {
  are_items(scene, sifted)
    and if scene.shift == 0 { sifted == due } else { checked(scene, sifted) == due }
}

spec fn from_start(axis: Axis, tile: Int, center: Int) -> Int {
  axis.step(2 * tile * axis.cell_size, center)
}

// Whether a center's distance from a tile's start can be worked out, and fits a sieve.
spec fn can_measure(axis: Axis, tile: Int, center: Int, shift: Int) -> Bool {
  0 <= shift < 64
    and -(1 << 62) <= tile < 1 << 62
    and axis.is_wrapped(center)
    and axis.is_wrapped(2 * tile * axis.cell_size)
    and fits_sieve(from_start(axis, tile, center) >> shift)
}

proof fn can_measure_near(axis: Axis, center: Int, radius: Int, item: Int, shift: Int) {
  spec tile = axis.tile_of(item)

  require radius >= 0, is_long(axis, radius), axis.is_wrapped(center), axis.is_wrapped(item)
  require Int.min_value() <= item <= Int.max_value(), layout.is_shift_for(shift, axis.cell_size)
  require axis.is_near(2 * tile * axis.cell_size, 2 * axis.cell_size, center, radius)
  require (radius >> shift) + (if shift == 0 { 0 } else { 3 }) <= sieve.max_radius

  claim can_measure(axis, tile, center, shift)
  claim measures(axis, center, radius, tile, from_start(axis, tile, center))

  // A near tile starts less than half a lap from the center, so the short way round is the right
  // one.
  measures_near(axis, center, radius, tile)
  if shift > 0 {
    // The center is within a radius of the tile. That's under 1024 units wide, since `is_shift_for`
    // keeps each of its two cells under 512.
    prove -(radius >> shift) - 1
      <= from_start(axis, tile, center) >> shift
      <= (radius >> shift) + 1024
  }
}

proof fn measures_nearby(scene: Scene, index: Int, radius: Radius) {
  require scene.is_valid(), is_nearby(scene, index), is_sifted_with(scene, radius)

  spec address = scene.tiles[index].address
  claim can_measure(scene.plane.x, address.column, scene.center.x, scene.shift)
  claim can_measure(scene.plane.y, address.row, scene.center.y, scene.shift)
  claim is_measured(
    scene,
    scene.tiles[index],
    from_start(scene.plane.x, address.column, scene.center.x),
    from_start(scene.plane.y, address.row, scene.center.y),
  )

  scene.has_member(index, 0)
  position = scene.tiles[index].members[0].position
  can_measure_near(scene.plane.x, scene.center.x, scene.radius, position.x, scene.shift)
  can_measure_near(scene.plane.y, scene.center.y, scene.radius, position.y, scene.shift)
}

proof fn sifts_nearby(scene: Scene, index: Int, run: Run, radius: Radius) {
  require scene.is_valid(), is_nearby(scene, index), is_sifted_with(scene, radius)

  spec tile = scene.tiles[index]
  spec x = from_start(scene.plane.x, tile.address.column, scene.center.x)
  spec y = from_start(scene.plane.y, tile.address.row, scene.center.y)

  require fits_sieve(x >> scene.shift),
    fits_sieve(y >> scene.shift),
    is_run_for(run, tile, x >> scene.shift, y >> scene.shift)

  claim yields(scene, run.sightings(scene.arena, radius, run.size), sightings_at(scene, index))

  if scene.shift == 0 {
    sifts_exactly(scene, index, run, x, y, radius, run.size)
    searches_tile(scene, index, run.size)
  } else {
    sifts_roughly(scene, index, run, x, y, radius, run.size)
  }
}

proof fn joins_runs(scene: Scene, window: Window, group: [TileIndex]) {
  require group.size <= 4,
    every corner, run in window.runs {
      yields(
        scene,
        run.sightings(scene.arena, window.radius, run.size),
        sightings_of(scene, group, corner),
      )
    }

  claim yields(scene, window.sightings(scene.arena), sightings_in(scene, group))

  has_four(scene, group)
}
