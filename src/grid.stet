// The grid's public calls, and what they promise. spatialgrid.stet offers them to users.
//
// The calls come first, then the terms that their claims use, which a user's claims may use too,
// and last their helpers. Their lemmas are in src/proofs/grid.stet.
//
// Each function in this folder that has a `proved require` is `internal`. If one were `pub`, every
// program that used the package would have to prove all of this again before it could be released.

part proofs/grid

import ./arena { Id }
import ./axis { Axis, Length }
import ./circle
import ./nearest
import ./neighbour { Neighbour }
import ./plane { Cell, Plane, Point }
import ./points { Points, max_items }
import ./proofs/distinct { is_distinct }
import ./proofs/indexing { member_at }
import ./proofs/occupancy
import ./proofs/scene { scene_is_valid, scene_of }
import ./rectangle { Rectangle }
import ./roster { Roster }
import ./shortlist { Candidate }
import ./window { Log, Sighting }

pub type KeyError = already_present | missing

KeyError is Shown {
  fn text(self) -> Text {
    match self {
      :already_present => "the grid already has an item with that key"
      :missing => "the grid has no item with that key"
    }
  }
}

pub type Grid<K: Key + Owned + Copy> { roster: Roster<K>, internal readonly points: Points<K> }
  claim @points.is_valid() and @points.is_listed_in(@roster.places)
  claim @roster.places.size == @points.items.keys.size and @points.is_tidy()

// Makes an empty grid of square cells. The cell size only affects speed, and the usual radius of
// your queries is a good choice. With `wrap_x: 100`, x runs from 0 to 99 and then starts again.
//
// An axis whose length is left out, or is none, doesn't wrap. A check that fails gives none too, so
// refuse a bad length before you call this, with `Length.of(n) else …`.
pub fn Grid.new(cell_size: Length, wrap_x: Length? = none, wrap_y: Length? = none) -> Grid<K> {
  claim never panics
  claim terminates
  claim result.points.plane.x == Axis { cell_size, period: wrap_x }
  claim result.points.plane.y == Axis { cell_size, period: wrap_y }
  claim result.size() == 0 and every key: K { result.position(key) is none }

  plane = Plane { x: Axis { cell_size, period: wrap_x }, y: Axis { cell_size, period: wrap_y } }
  Grid { roster: Roster.new(), points: Points.new(plane) }
}

// Returns the number of items.
pub fn Grid.size(self) -> Size { @roster.places.size }

// Returns the number of cells that hold an item.
pub fn Grid.occupied_cells(self) -> Size {
  // It's the size of a list that has each of those cells once, and no others.
  spec cells = occupancy.cells_counted(@points.tiles.all)
  claim result == cells.size and is_distinct(cells)
  claim every cell: Cell {
    cells.has(cell) == any key: K { @is_in_cell(key, cell) }
  }

  proof occupancy.cells_are_counted(@points)
  @points.occupied_cells
}

pub fn Grid.has(self, key: K) -> Bool {
  claim result == (@position(key) is not none)

  @roster.places.has(key)
}

// Returns where an item is, as `wrap` gives it.
pub fn Grid.position(self, key: K) -> Point? {
  claim never panics
  claim terminates
  claim result == @points.items.model.get(key)

  place = try @roster.places.get(key)
  @points.position(place)
}

// Returns the same spot, with each coordinate that wraps brought inside the world.
pub fn Grid.wrap(self, point: Point) -> Point {
  claim never panics
  claim terminates
  claim @points.plane.is_wrapped(result)
  claim @points.plane.x.is_same_spot(result.x, point.x)
    and @points.plane.y.is_same_spot(result.y, point.y)

  @points.plane.wrap(point)
}

// Adds an item. If its key is already in use, this fails and changes nothing.
pub fn Grid.insert(edit self, key: K, at: Point) fails KeyError {
  require @size() < max_items or @has(key)
  claim never panics
  claim terminates
  claim if (old self).has(key) {
    fails :already_present and identical(self, old self)
  } else {
    succeeds and @position(key) == @wrap(at) and @size() == (old self).size() + 1
  }

  claim @is_same_apart_from(key, old self)

  if @has(key) { fail :already_present }
  place = @points.insert(key, @wrap(at))
  @roster.places[key] = place
  @points.tidy(edit @roster.places)
}

// Moves an item, in expected amortised constant time. If there's no such item, this fails and
// changes nothing.
pub fn Grid.move(edit self, key: K, to: Point) fails KeyError {
  claim never panics
  claim terminates
  claim if (old self).has(key) {
    succeeds and @position(key) == @wrap(to) and @size() == (old self).size()
  } else {
    fails :missing and identical(self, old self)
  }

  claim @is_same_apart_from(key, old self)

  index = @roster.take_turn(key) else fail :missing
  if not @points.try_move_in_cell(proof_only(key), @roster.places.value_at(index), to) {
    @relocate(proof_only(key), index, @wrap(to))
  }
}

// Removes an item and returns where it was, or returns none if there's no such item.
pub fn Grid.remove(edit self, key: K) -> ignorable Point? {
  claim never panics
  claim terminates
  claim result == (old self).position(key) and @position(key) is none
  claim @size() == (old self).size() - Int(result is not none)
  claim if result is none { identical(self, old self) }
  claim @is_same_apart_from(key, old self)

  place = try @roster.remove(key)
  proof @points.has_member(key)
  position = @points.position(place)
  @points.remove(proof_only(key), place, edit @roster.places)
  @points.tidy(edit @roster.places)
  position
}

// Returns the key of each item that's at most `radius` from `center`, once, in no particular order.
pub fn Grid.within(self, center: Point, radius: Int) -> List<K> {
  claim never panics
  claim terminates
  claim every key: K { result.has(key) == @is_near(key, center, radius) }
  claim is_distinct(result)

  var found = List<K>(), log: Log = proof_only([])
  @each_logged(center, radius, edit log, (key, _) => {
    invariant found.size == log.size
      and every i, sighting in log { @points.items.keys.get(sighting.id) == found[i] }

    found.push(key)
  })

  proof @log_has_near_keys(center, radius, log, found)
  found
}

// Calls `visit` for each item that `within` would return, with its key and the shortest step from
// `center` to it. This copies no keys, and stops at the first call that fails.
pub inline fn Grid.each_within<K: Key + Owned + Copy, E>(
  self,
  center: Point,
  radius: Int,
  visit: fn(K, Point) fails E,
) fails E {
  var log: Log = proof_only([])
  @each_logged(center, radius, edit log, visit)
}

// Returns the `count` items that are nearest to `center`, nearest first, of those that are within
// `radius` and that `accepts` returns true for. Any that tie with the last come too, so the list
// may be longer than `count`. Those at the same distance are in no particular order.
//
// `accepts` is asked at most once about an item, and never about one that's outside the radius. If
// it fails, so does this.
pub fn Grid.nearest<K: Key + Owned + Copy, E>(
  self,
  center: Point,
  count: Int,
  radius: Int = Int.max_value(),
  accepts: fn(K) -> Bool fails E = accept_any,
) -> List<Neighbour<K>> fails E {
  claim never panics
  claim terminates

  // Each that's returned is a candidate, and has its own offset.
  claim if succeeds {
    every neighbour in result {
      @is_near(neighbour.key, center, radius)
        and @is_offset(neighbour.key, center, neighbour.offset)
    }
  }

  claim if succeeds {
    every neighbour in result { accepts(neighbour.key) returns true }
  }

  claim if succeeds { @are_ranked(result, center, count) }
  claim if succeeds {
    every key: K {
      if @is_near(key, center, radius) and not @is_accounted_for(key, result, center, count) {
        accepts(key) returns false
      }
    }
  }

  if count <= 0 or radius < 0 { return [] }
  var answers: nearest.Answers = proof_only(SpecMap<Id, Bool>())
  found = nearest.find(@points, @wrap(center), count, radius, edit answers, accepts)
  neighbours = found.map(candidate => Neighbour {
    key: @points.items.keys[candidate.id],
    offset: candidate.offset,
  })

  proof @has_named_nearest(center, count, radius, found, answers, neighbours)
  neighbours
}

// The test that `nearest` uses if it's given none.
pub fn accept_any<K: Key + Owned + Copy>(_key: K) -> Bool { true }

// Returns each item that's inside a rectangle or on its edge, in no particular order, with its
// offset from `corner`, which is the one with the lowest x and y. A negative width or height finds
// nothing.
//
// If the rectangle goes all the way round the world, each item still comes once, with the lowest of
// its offsets.
pub fn Grid.within_rectangle(self, corner: Point, width: Int, height: Int) -> List<Neighbour<K>> {
  claim never panics
  claim terminates

  // Each offset is in the rectangle, and leads to its item.
  claim every item in result {
    0 <= item.offset.x <= width
      and 0 <= item.offset.y <= height
      and @is_at(item.key, corner, item.offset)
  }

  // If any offset in the rectangle leads to an item, it's returned, with one that's no higher.
  claim every key: K {
    every offset: Point {
      if 0 <= offset.x <= width and 0 <= offset.y <= height and @is_at(key, corner, offset) {
        any item in result {
          item.key == key and item.offset.x <= offset.x and item.offset.y <= offset.y
        }
      }
    }
  }

  claim every j, later in result {
    every earlier in result[..j] { earlier.key != later.key }
  }

  if width < 0 or height < 0 { return [] }
  area = Rectangle { corner: @wrap(corner), width, height }
  found = rectangle.find(@points, area)
  proof @has_lowest_offsets(corner, area, found)
  found
}

// Whether two grids have the same shape, and agree on where every other item is.
pub spec fn Grid.is_same_apart_from(self, key: K, other: Grid<K>) -> Bool {
  @points.plane == other.points.plane
    and every rest: K { rest == key or @position(rest) == other.position(rest) }
}

// Whether two grids wrap alike and agree on where every item is. Their cells may differ.
pub spec fn Grid.has_same_items_as(self, other: Grid<K>) -> Bool {
  @points.plane.x.period == other.points.plane.x.period
    and @points.plane.y.period == other.points.plane.y.period
    and every key: K { @position(key) == other.position(key) }
}

// Whether there's an item with this key, at most `radius` from `center`.
pub spec fn Grid.is_near(self, key: K, center: Point, radius: Int) -> Bool {
  // This is `@position(key)`. But if it called that, a user's claim about `within` could only be
  // proved in a program that also calls `position`.
  @points.items.model.get(key) is some(position) and @points.plane.reaches(center, position, radius)
}

// Whether there's an item with this key, and an offset is the shortest step from `center` to it.
pub spec fn Grid.is_offset(self, key: K, center: Point, offset: Point) -> Bool {
  @position(key) is some(position)
    and @points.plane.x.is_shortest_step(center.x, offset.x, position.x)
    and @points.plane.y.is_shortest_step(center.y, offset.y, position.y)
}

// Whether there's an item with this key, and stepping from `corner` by an offset leads to it.
pub spec fn Grid.is_at(self, key: K, corner: Point, offset: Point) -> Bool {
  @points.items.model.get(key) is some(position)
    and @points.plane.x.is_same_spot(corner.x + offset.x, position.x)
    and @points.plane.y.is_same_spot(corner.y + offset.y, position.y)
}

// The square of an item's distance from `center`.
pub spec fn Grid.squared_distance(self, key: K, center: Point) -> Int {
  @points.plane.squared_distance(center, @points.items.model.get(key) else center)
}

// Whether some items come nearest first and once each, and only go past `count` to finish a tie.
pub spec fn Grid.are_ranked(self, found: [Neighbour<K>], center: Point, count: Int) -> Bool {
  (count > 0 or found.is_empty()) and every j, later in found {
    distance = @squared_distance(later.key, center)
    (j < count or distance == @squared_distance(found[count - 1].key, center))
      and every earlier in found[..j] {
        earlier.key != later.key and @squared_distance(earlier.key, center) <= distance
      }
  }
}

// Whether an item was found, or else at least `count` were, and all of them are strictly nearer.
pub spec fn Grid.is_accounted_for(
  self,
  key: K,
  found: [Neighbour<K>],
  center: Point,
  count: Int,
) -> Bool {
  (any neighbour in found { neighbour.key == key })
    or (found.size >= count and every neighbour in found {
      @squared_distance(neighbour.key, center) < @squared_distance(key, center)
    })
}

spec fn Grid.is_in_cell(self, key: K, cell: Cell) -> Bool {
  @position(key) is some(position) and @points.plane.cell_of(position) == cell
}

// Makes any move to a wrapped position.
fn Grid.relocate(edit self, key: ProofOnly<K>, index: roster.Index, to: Point) {
  proved require @roster.places.position(key) == Int(index), @points.plane.is_wrapped(to)
  claim never panics
  claim @points.has_moved(old @points, key, to)

  place = @roster.places.value_at(index)
  if @points.try_move_in_tile(key, place, to) { return }
  new_place = @points.move_between_tiles(key, place, to, edit @roster.places)
  @roster.places.value_at(index) = new_place
  @points.tidy(edit @roster.places)
}

// Makes the visits of `each_within`, and notes each in a log, which a proof can compare with what
// `visit` did.
internal inline fn Grid.each_logged<K: Key + Owned + Copy, E>(
  self,
  center: Point,
  radius: Int,
  edit log: Log,
  visit: fn(K, Point) fails E,
) fails E {
  proved require log.is_empty()

  circle.each_within(
    @points,
    center,
    radius,
    edit log,
    (id, offset) => visit(@points.items.keys[id], offset),
  )
}
