// What a query should find, and why searching some tiles finds it. This is all for proofs.

import ./arena { Arena }
import ./axis { Axis, Span }
import ./directory { Small, TileIndex, no_tile }
import ./distinct { is_distinct }
import ./index as indexing { has_place, member_at }
import ./layout { belongs, has_shift }
import ./plane { Plane, Point }
import ./points { Place, Points }
import ./sieve { FromTile, Radius }
import ./tile { Address, Tile, max_side }
import ./tiles { Tiles, are_tiles_in }
import ./window { Run, Sighting, Window }

// A query, and the grid that it's about. `positions` and `homes` have an entry for each id.
pub spec data Scene {
  plane: Plane,
  shift: Int,
  tiles: List<Tile>,
  arena: Arena,
  positions: List<Point>,
  homes: List<Place>,
  center: Point,
  radius: Int,
}

pub spec fn Scene.is_valid(self) -> Bool {
  opaque

  claim if result { has_shift(@plane, @shift) and @plane.is_wrapped(@center) }

  has_shift(@plane, @shift)
    and @plane.is_wrapped(@center)
    and @arena.stores(@tiles)
    and @homes.size == @positions.size
    and (every id, home in @homes { has_place(@tiles, home) and member_at(@tiles, home).id == id })
    and every index, tile in @tiles {
      every slot, member in tile.members {
        belongs(member, @plane, @shift, tile.address)
          and @positions.get(member.id) == member.position
          and @homes.get(member.id) is some(home)
          and home.tile == index
          and home.slot == slot
      }
    }
}

pub spec fn scene_of<K: Key + Owned + Copy>(
  points: Points<K>,
  center: Point,
  radius: Int,
) -> Scene {
  keys = points.items.keys
  Scene {
    plane: points.plane,
    shift: points.shift,
    tiles: points.tiles.all,
    arena: points.arena,
    positions: keys.map(key => points.items.model.get(key) else Point { x: 0, y: 0 }),
    homes: keys.map(key => points.homes.get(key) else Place { tile: 0, slot: 0 }),
    center,
    radius,
  }
}

pub proof fn scene_is_valid<K: Key + Owned + Copy>(points: Points<K>, center: Point, radius: Int) {
  require points.is_valid(), points.plane.is_wrapped(center)

  spec scene = scene_of(points, center, radius)
  claim scene.is_valid()
  claim if points.shift > 0 { scene.positions == points.items.positions }
}

pub spec fn Scene.is_near(self, id: Int) -> Bool {
  @positions.get(id) is some(position) and @plane.reaches(@center, position, @radius)
}

// What a visit to an item should be given.
pub spec fn Scene.sighting(self, id: Int) -> Sighting {
  position = @positions.get(id) else @center
  Sighting { id, x: @plane.x.step(@center.x, position.x), y: @plane.y.step(@center.y, position.y) }
}

pub spec fn Scene.is_due(self, sighting: Sighting) -> Bool {
  @is_near(sighting.id) and sighting == @sighting(sighting.id)
}

// Whether a log has each item that's in range once, with its offset, and has nothing else.
pub spec fn Scene.is_answered_by(self, log: [Sighting]) -> Bool {
  is_distinct(log)
    and (every sighting in log { @is_due(sighting) })
    and every id in 0..@positions.size { not @is_near(id) or log.has(@sighting(id)) }
}

// Those of a tile's first few members that are in range.
pub spec fn Scene.sightings_among(self, tile: Tile, count: Int) -> [Sighting] {
  if count <= 0 { return [] }
  earlier = @sightings_among(tile, count - 1)
  member = tile.members.get(count - 1) else return earlier
  if @is_near(member.id) { earlier + [@sighting(member.id)] } else { earlier }
}

pub spec fn Scene.sightings_at(self, index: Int) -> [Sighting] {
  if @tiles.get(index) is some(tile) { @sightings_among(tile, tile.size) } else { [] }
}

pub spec fn Scene.sightings_in(self, searched: [TileIndex]) -> [Sighting] {
  searched.flat_map(index => @sightings_at(index))
}

// Whether a list has the tile of each item in range, and no tile twice unless it's empty.
pub spec fn Scene.is_covered_by(self, searched: [TileIndex]) -> Bool {
  @has_no_repeats(searched)
    and every id, home in @homes { not @is_near(id) or searched.has(home.tile) }
}

pub spec fn Scene.has_no_repeats(self, searched: [TileIndex]) -> Bool {
  every j, index in searched {
    index < @tiles.size and every i in 0..j { searched[i] != index or @tiles[index].size == 0 }
  }
}

pub proof fn Scene.has_member(self, index: Int, slot: Int) {
  require @is_valid(), 0 <= index < @tiles.size, 0 <= slot < @tiles[index].size

  spec tile = @tiles[index]
  claim slot < tile.members.size and belongs(tile.members[slot], @plane, @shift, tile.address)
  claim @positions.get(tile.members[slot].id) == tile.members[slot].position
  claim @homes.get(tile.members[slot].id) is some(home) and home.tile == index and home.slot == slot
  claim @arena.ids.get(tile.start + slot) == tile.members[slot].id
  claim @arena.spots.get(tile.start + slot) == tile.members[slot].spot
}

// Each item is in the tile that its position calls for.
pub proof fn Scene.has_homes(self) {
  require @is_valid()
  claim @homes.size == @positions.size and every id, home in @homes {
    @tiles.get(home.tile) is some(tile)
      and home.slot < tile.size
      and @plane.is_wrapped(@positions[id])
      and layout.is_address_of(tile.address, @plane, @positions[id])
  }

  claim every id in 0..@positions.size {
    not @is_near(id)
      or (@plane.x.distance(@center.x, @positions[id].x) <= @radius
        and @plane.y.distance(@center.y, @positions[id].y) <= @radius)
  }
}

proof fn Scene.searches_tile(self, index: Int, count: Int) {
  require @is_valid(), 0 <= index < @tiles.size, 0 <= count <= @tiles[index].size

  spec log = @sightings_among(@tiles[index], count)
  claim is_distinct(log)
  claim every sighting in log {
    @is_due(sighting)
      and @homes.get(sighting.id) is some(home)
      and home.tile == index
      and home.slot < count
  }

  claim every id, home in @homes {
    if @is_near(id) and home.tile == index and home.slot < count { log.has(@sighting(id)) }
  }

  if count > 0 { @searches_tile(index, count - 1) }
}

proof fn Scene.searches_tiles(self, searched: [TileIndex]) {
  require @is_valid(), @has_no_repeats(searched)

  spec log = @sightings_in(searched)
  claim is_distinct(log)
  claim every sighting in log {
    @is_due(sighting) and @homes.get(sighting.id) is some(home) and searched.has(home.tile)
  }

  claim every id, home in @homes {
    if @is_near(id) and searched.has(home.tile) { log.has(@sighting(id)) }
  }

  if searched.last() is some(last) {
    earlier = searched[..searched.size - 1]
    @searches_tiles(earlier)
    @searches_tile(last, @tiles[last].size)
  }
}

pub proof fn Scene.is_answered(self, searched: [TileIndex]) {
  require @is_valid(), @is_covered_by(searched)
  claim @is_answered_by(@sightings_in(searched))

  @searches_tiles(searched)
}

// Whether `from_start` is a center's distance from a tile's start, by the way round that matters.
pub spec fn measures(axis: Axis, center: Int, radius: Int, tile: Int, from_start: Int) -> Bool {
  opaque

  every coordinate: Int {
    if axis.is_wrapped(coordinate) and axis.tile_of(coordinate) == tile {
      direct = axis.in_tile(coordinate) - from_start
      step = axis.step(center, coordinate)
      step == direct or (max(step, -step) > radius and max(direct, -direct) > radius)
    }
  }
}

pub spec fn is_clear(axis: Axis, center: Int, radius: Int) -> Bool {
  axis.is_wrapped(center - radius) and axis.is_wrapped(center + radius)
}

// A circle that's clear of the edges can be measured as if nothing wrapped.
pub proof fn measures_inland(axis: Axis, center: Int, radius: Int, tile: Int, from_start: Int) {
  require radius >= 0, is_clear(axis, center, radius)
  require from_start == center - 2 * tile * axis.cell_size
  claim measures(axis, center, radius, tile, from_start)
}

// Whether an axis is long enough that a circle can reach a tile by only one way round.
pub spec fn is_long(axis: Axis, radius: Int) -> Bool {
  if axis.period is some(period) { 2 * axis.cell_size + radius <= period / 2 } else { true }
}

pub proof fn measures_near(axis: Axis, center: Int, radius: Int, tile: Int) {
  spec start = 2 * tile * axis.cell_size

  require radius >= 0, is_long(axis, radius), axis.is_wrapped(center), axis.is_wrapped(start)
  require axis.is_near(start, 2 * axis.cell_size, center, radius)

  claim -radius <= axis.step(start, center) < 2 * axis.cell_size + radius
  claim measures(axis, center, radius, tile, axis.step(start, center))
}

// Whether the center is (x, y) from a tile's corner.
pub spec fn Scene.is_measured(self, tile: Tile, x: Int, y: Int) -> Bool {
  measures(@plane.x, @center.x, @radius, tile.address.column, x)
    and measures(@plane.y, @center.y, @radius, tile.address.row, y)
}

// Then a member's distance can be worked out inside the tile.
proof fn Scene.measures_member(self, index: Int, slot: Int, x: Int, y: Int) {
  require @is_valid(),
    @radius >= 0,
    0 <= index < @tiles.size,
    0 <= slot < @tiles[index].members.size
  require @is_measured(@tiles[index], x, y)

  spec member = @tiles[index].members[slot]
  spec dx = @plane.x.in_tile(member.position.x) - x
  spec dy = @plane.y.in_tile(member.position.y) - y
  claim @is_near(member.id) == (dx * dx + dy * dy <= @radius * @radius)
  claim if @is_near(member.id) {
    @sighting(member.id) == Sighting { id: member.id, x: dx, y: dy }
  }

  position = member.position
  prove @plane.is_wrapped(position)
    and layout.is_address_of(@tiles[index].address, @plane, position)
  axis.step_is_shortest(@plane.x, @center.x, position.x)
  step_x = @plane.x.step(@center.x, position.x)
  step_y = @plane.y.step(@center.y, position.y)
  prove step_x == dx or (max(step_x, -step_x) > @radius and max(dx, -dx) > @radius)
  prove step_y == dy or (max(step_y, -step_y) > @radius and max(dy, -dy) > @radius)
  fits_square(step_x, step_y, @radius)
  fits_square(dx, dy, @radius)
}

proof fn fits_square(x: Int, y: Int, radius: Int) {
  require radius >= 0
  claim if x * x + y * y <= radius * radius { max(x, -x) <= radius and max(y, -y) <= radius }
}

// Whether a run has a tile's entries, and the center at (x, y) in the units of spots.
pub spec fn is_run_for(run: Run, tile: Tile, x: FromTile, y: FromTile) -> Bool {
  run.size == tile.size
    and (run.size == 0 or run.start == tile.start)
    and run.bias == sieve.bias_for(x, y)
}

// If spots are exact, sifting a run finds just its tile's items that are in range.
pub proof fn Scene.sifts_exactly(
  self,
  index: Int,
  run: Run,
  x: FromTile,
  y: FromTile,
  radius: Radius,
  count: Int,
) {
  require @is_valid(), @shift == 0, radius == @radius, 0 <= index < @tiles.size, count <= run.size
  require is_run_for(run, @tiles[index], x, y), run.size == 0 or @is_measured(@tiles[index], x, y)
  claim run.sightings(@arena, radius, count) == @sightings_among(@tiles[index], count)

  if count > 0 {
    @sifts_exactly(index, run, x, y, radius, count - 1)
    @measures_member(index, count - 1, x, y)
    member = @tiles[index].members[count - 1]
    prove layout.is_spot_of(member.spot, @plane, 0, member.position)
    sieve.sieve_is_exact(member.spot, x, y, radius)
  }
}

// What's left of some candidates once their true distances have been measured.
pub spec fn Scene.checked(self, candidates: [Sighting]) -> [Sighting] {
  candidates.flat_map(candidate => if @is_near(candidate.id) {
    [@sighting(candidate.id)]
  } else {
    []
  })
}

pub spec fn Scene.are_items(self, candidates: [Sighting]) -> Bool {
  every candidate in candidates { 0 <= candidate.id < @positions.size }
}

// If spots are rounded, sifting with a wider radius passes all of those items, among others.
pub proof fn Scene.sifts_roughly(
  self,
  index: Int,
  run: Run,
  x: Int,
  y: Int,
  radius: Radius,
  count: Int,
) {
  require @is_valid(), 0 < @shift < 64, @radius >= 0, radius == (@radius >> @shift) + 3
  require 0 <= index < @tiles.size, count <= run.size, @is_measured(@tiles[index], x, y)
  require fits_sieve(x >> @shift), fits_sieve(y >> @shift)
  require is_run_for(run, @tiles[index], x >> @shift, y >> @shift)
  claim @checked(run.sightings(@arena, radius, count)) == @sightings_among(@tiles[index], count)
  claim @are_items(run.sightings(@arena, radius, count))

  if count > 0 {
    @sifts_roughly(index, run, x, y, radius, count - 1)
    @has_member(index, count - 1)
    @measures_member(index, count - 1, x, y)
    member = @tiles[index].members[count - 1]
    prove layout.is_spot_of(member.spot, @plane, @shift, member.position)
    sieve.sieve_is_exact(member.spot, x >> @shift, y >> @shift, radius)
    if @is_near(member.id) {
      rounding_loses_nothing(
        @plane.x.in_tile(member.position.x),
        @plane.y.in_tile(member.position.y),
        x,
        y,
        @radius,
        @shift,
      )
      prove run.is_hit(@arena, radius, count - 1)
    }
  }
}

// Whether a number is a `FromTile`.
pub spec fn fits_sieve(n: Int) -> Bool { -max_side <= n < max_side + sieve.max_radius }

proof fn rounding_loses_nothing(item_x: Int, item_y: Int, x: Int, y: Int, radius: Int, shift: Int) {
  require 0 <= shift < 64, radius >= 0
  require (item_x - x) * (item_x - x) + (item_y - y) * (item_y - y) <= radius * radius

  spec across = (item_x >> shift) - (x >> shift)
  spec down = (item_y >> shift) - (y >> shift)
  spec wider = (radius >> shift) + 3
  claim across * across + down * down <= wider * wider

  unit = 1 << shift

  // Rounding moves each coordinate by less than a unit, and the radius has two units to spare.
  prove wider * unit >= radius + 2 * unit
  square_grows(across * unit, item_x - x, unit, radius)
  square_grows(down * unit, item_y - y, unit, radius)
  prove (wider * unit) * (wider * unit) >= (radius + 2 * unit) * (radius + 2 * unit)
}

proof fn square_grows(rounded: Int, exact: Int, unit: Int, radius: Int) {
  require -unit <= rounded - exact <= unit, max(exact, -exact) <= radius
  claim rounded * rounded <= exact * exact + 2 * radius * unit + unit * unit
}

pub spec fn indexes_below(count: Int) -> [TileIndex] {
  range_list(0, count).map(index => TileIndex.wrap(index))
}

pub proof fn Scene.is_answered_by_all(self) {
  require @is_valid(), @tiles.size <= u32.max_value()
  claim @is_answered_by(@sightings_in(indexes_below(@tiles.size)))

  prove every home in @homes { indexes_below(@tiles.size).get(home.tile) == home.tile }

  @is_answered(indexes_below(@tiles.size))
}

// The tiles of the usual query, which may leave out the second column or the second row.
pub spec fn corner_tiles(
  tiles: Tiles,
  column: Small,
  row: Small,
  has_right: Bool,
  has_down: Bool,
) -> [TileIndex] {
  [
    tiles.index_at(Address { column, row }),
    if has_right { tiles.index_at(Address { column: column + 1, row }) } else { no_tile },
    if has_down { tiles.index_at(Address { column, row: row + 1 }) } else { no_tile },
    if has_right and has_down {
      tiles.index_at(Address { column: column + 1, row: row + 1 })
    } else {
      no_tile
    },
  ]
}

// Whether a circle is inside one tile of an axis, or that and the next.
pub spec fn fits_in_tiles(axis: Axis, center: Int, radius: Int, tile: Int, has_next: Bool) -> Bool {
  side = 2 * axis.cell_size
  is_clear(axis, center, radius)
    and radius
      <= center - 2 * tile * axis.cell_size
      < (if has_next { 2 * side } else { side }) - radius
}

proof fn is_in_first_or_next(
  axis: Axis,
  center: Int,
  radius: Int,
  tile: Int,
  has_next: Bool,
  coordinate: Int,
) {
  require fits_in_tiles(axis, center, radius, tile, has_next), axis.is_wrapped(coordinate)
  require axis.distance(center, coordinate) <= radius
  claim axis.tile_of(coordinate) == tile or (has_next and axis.tile_of(coordinate) == tile + 1)
}

pub proof fn corner_tiles_cover(
  view: Scene,
  tiles: Tiles,
  column: Small,
  row: Small,
  has_right: Bool,
  has_down: Bool,
) {
  require view.is_valid(), view.tiles == tiles.all, tiles.is_valid()
  require fits_in_tiles(view.plane.x, view.center.x, view.radius, column, has_right)
  require fits_in_tiles(view.plane.y, view.center.y, view.radius, row, has_down)

  spec searched = corner_tiles(tiles, column, row, has_right, has_down)
  claim view.is_covered_by(searched)

  view.has_homes()
  prove every id, home in view.homes {
    if view.is_near(id) { searched.has(home.tile) }
  } by {
    is_in_first_or_next(
      view.plane.x,
      view.center.x,
      view.radius,
      column,
      has_right,
      view.positions[id].x,
    )
    is_in_first_or_next(
      view.plane.y,
      view.center.y,
      view.radius,
      row,
      has_down,
      view.positions[id].y,
    )
  }
}

pub proof fn Scene.has_four(self, searched: [TileIndex]) {
  require searched.size <= 4
  claim @sightings_in(searched)
    == @sightings_of(searched, 0)
      + @sightings_of(searched, 1)
      + @sightings_of(searched, 2)
      + @sightings_of(searched, 3)

  cases searched.size
}

pub spec fn Scene.sightings_of(self, searched: [TileIndex], corner: Int) -> [Sighting] {
  if searched.get(corner) is some(index) { @sightings_at(index) } else { [] }
}

// Whether a tile holds an item, and is in the square around the circle.
pub spec fn Scene.is_nearby(self, index: Int) -> Bool {
  opaque

  @tiles.get(index) is some(tile)
    and tile.size > 0
    and @plane.x.is_near(
      2 * tile.address.column * @plane.x.cell_size,
      2 * @plane.x.cell_size,
      @center.x,
      @radius,
    )
    and @plane.y.is_near(
      2 * tile.address.row * @plane.y.cell_size,
      2 * @plane.y.cell_size,
      @center.y,
      @radius,
    )
}

pub proof fn Scene.spans_cover(self, nearby: [TileIndex], columns: Span, rows: Span) {
  require @is_valid(), are_tiles_in(nearby, @tiles, columns, rows)
  require @plane.x.has_tiles_near(columns, @center.x, @radius),
    @plane.y.has_tiles_near(rows, @center.y, @radius)
  claim @is_answered_by(@sightings_in(nearby))
  claim every index in nearby { @is_nearby(index) }

  @is_answered(nearby)
}

pub spec fn Scene.is_sifted_with(self, radius: Radius) -> Bool {
  is_sifted_with(@plane, @shift, @radius, radius)
}

pub spec fn is_sifted_with(plane: Plane, shift: Int, radius: Int, sifted: Radius) -> Bool {
  radius >= 0
    and 0 <= shift < 64
    and is_long(plane.x, radius)
    and is_long(plane.y, radius)
    and sifted == if shift == 0 { radius } else { (radius >> shift) + 3 }
}

// Whether what a sieve passed is, or can be checked to give, the sightings that are due.
pub spec fn Scene.yields(self, sifted: [Sighting], due: [Sighting]) -> Bool {
  @are_items(sifted) and if @shift == 0 { sifted == due } else { @checked(sifted) == due }
}

pub spec fn from_start(axis: Axis, tile: Int, center: Int) -> Int {
  axis.step(2 * tile * axis.cell_size, center)
}

// Whether a center's distance from a tile's start can be worked out, and fits a sieve.
pub spec fn can_measure(axis: Axis, tile: Int, center: Int, shift: Int) -> Bool {
  0 <= shift < 64
    and -(1 << 62) <= tile < 1 << 62
    and axis.is_wrapped(center)
    and axis.is_wrapped(2 * tile * axis.cell_size)
    and fits_sieve(from_start(axis, tile, center) >> shift)
}

proof fn can_measure_near(axis: Axis, center: Int, radius: Int, item: Int, shift: Int) {
  spec tile = axis.tile_of(item)

  require radius >= 0, is_long(axis, radius), axis.is_wrapped(center), axis.is_wrapped(item)
  require Int.min_value() <= item <= Int.max_value(), layout.is_shift_for(shift, axis.cell_size)
  require axis.is_near(2 * tile * axis.cell_size, 2 * axis.cell_size, center, radius)
  require (radius >> shift) + (if shift == 0 { 0 } else { 3 }) <= sieve.max_radius

  claim can_measure(axis, tile, center, shift)
  claim measures(axis, center, radius, tile, from_start(axis, tile, center))

  // A near tile starts less than half a lap from the center, so the short way round is the right
  // one.
  measures_near(axis, center, radius, tile)
  if shift > 0 {
    prove -(radius >> shift) - 1
      <= from_start(axis, tile, center) >> shift
      <= (radius >> shift) + 1024
  }
}

pub proof fn Scene.measures_nearby(self, index: Int, radius: Radius) {
  require @is_valid(), @is_nearby(index), @is_sifted_with(radius)

  spec address = @tiles[index].address
  claim can_measure(@plane.x, address.column, @center.x, @shift)
  claim can_measure(@plane.y, address.row, @center.y, @shift)
  claim @is_measured(
    @tiles[index],
    from_start(@plane.x, address.column, @center.x),
    from_start(@plane.y, address.row, @center.y),
  )

  @has_member(index, 0)
  position = @tiles[index].members[0].position
  can_measure_near(@plane.x, @center.x, @radius, position.x, @shift)
  can_measure_near(@plane.y, @center.y, @radius, position.y, @shift)
}

pub proof fn Scene.sifts_nearby(self, index: Int, run: Run, radius: Radius) {
  require @is_valid(), @is_nearby(index), @is_sifted_with(radius)

  spec tile = @tiles[index]
  spec x = from_start(@plane.x, tile.address.column, @center.x)
  spec y = from_start(@plane.y, tile.address.row, @center.y)

  require fits_sieve(x >> @shift),
    fits_sieve(y >> @shift),
    is_run_for(run, tile, x >> @shift, y >> @shift)

  claim @yields(run.sightings(@arena, radius, run.size), @sightings_at(index))

  if @shift == 0 {
    @sifts_exactly(index, run, x, y, radius, run.size)
    @searches_tile(index, run.size)
  } else {
    @sifts_roughly(index, run, x, y, radius, run.size)
  }
}

pub proof fn Scene.joins_runs(self, window: Window, group: [TileIndex]) {
  require group.size <= 4,
    every corner, run in window.runs {
      @yields(run.sightings(@arena, window.radius, run.size), @sightings_of(group, corner))
    }

  claim @yields(window.sightings(@arena), @sightings_in(group))

  @has_four(group)
}
