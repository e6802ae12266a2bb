// Tracks points that move in a plane, and finds those within a radius of any spot.
//
// Coordinates are Ints, in whatever unit suits you, so no answer depends on rounding. Any Int will
// do, and either axis may wrap around.

pub module

import ./src/axis { Axis }
import ./src/cells { Cells, Item }
import ./src/distinct { is_distinct }
import ./src/high_water { HighWater }
import ./src/plane { Cell, Plane }

pub type Point = plane.Point

// An Int of 1 or more. `Length.of(n)` checks one that comes from outside.
pub type Length = axis.Length

pub type KeyError = already_present | missing

KeyError is Shown {
  fn text(self) -> Text {
    match self {
      :already_present => "the grid already has an item with that key"
      :missing => "the grid has no item with that key"
    }
  }
}

// Where an item is, and which slot of that position's cell holds it.
type Place { position: Point, slot: Size }

pub type Grid<K: Key + Owned + Copy> {
  internal readonly plane: Plane,
  places: Map<K, Place>,
  places_high_water: HighWater,
  cells: Cells<K>,
}
  // Each item is in the slot that its place names.
  claim every key, place in @places {
    @plane.is_wrapped(place.position)
      and @cells.item_at(@plane.cell_of(place.position), place.slot) is some(item)
      and item.key == key
      and item.position == place.position
  }
  // The cells hold nothing else.
  claim every cell: Cell {
    every slot: Int {
      if @cells.item_at(cell, slot) is some(item) {
        @places.get(item.key) == Place { position: item.position, slot }
          and @plane.cell_of(item.position) == cell
      }
    }
  }

// Makes an empty grid of square cells. The cell size only affects speed, and the usual radius of
// your queries is a good choice. With `wrap_x: 100`, x runs from 0 to 99 and then starts again.
pub fn Grid.new(cell_size: Length, wrap_x: Length? = none, wrap_y: Length? = none) -> Grid<K> {
  claim result.plane.x.period == wrap_x and result.plane.y.period == wrap_y
  claim result.size() == 0 and every key: K { result.position(key) is none }

  Grid {
    plane: Plane { x: Axis { cell_size, period: wrap_x }, y: Axis { cell_size, period: wrap_y } },
    places: Map(),
    places_high_water: HighWater(),
    cells: Cells.new(),
  }
}

// Returns the number of items.
pub fn Grid.size(self) -> Size { @places.size }

// Returns the number of cells that hold an item. No other cell is stored.
pub fn Grid.occupied_cells(self) -> Size { @cells.occupied.size }

pub fn Grid.has(self, key: K) -> Bool {
  claim result == (@position(key) is not none)

  @places.has(key)
}

// Returns where an item is, as `wrap` gives it.
pub fn Grid.position(self, key: K) -> Point? { @places.get(key)?.position }

// Returns the same spot, with each coordinate that wraps brought inside the world.
pub fn Grid.wrap(self, point: Point) -> Point {
  claim @plane.is_wrapped(result)
  claim @plane.x.is_same_spot(result.x, point.x) and @plane.y.is_same_spot(result.y, point.y)

  @plane.wrap(point)
}

// Adds an item. If its key is already in use, this fails and changes nothing.
pub fn Grid.insert(edit self, key: K, at: Point) fails KeyError {
  claim never panics
  claim if (old self).has(key) {
    fails :already_present and identical(self, old self)
  } else {
    succeeds and @position(key) == @wrap(at) and @size() == (old self).size() + 1
  }

  claim @is_same_apart_from(key, old self)

  if @has(key) { fail :already_present }
  position = @wrap(at)
  slot = @cells.add(@plane.cell_of(position), Item { key, position })
  @places[key] = Place { position, slot }
}

// Moves an item, in expected amortised constant time. If there's no such item, this fails and
// changes nothing.
pub fn Grid.move(edit self, key: K, to: Point) fails KeyError {
  claim never panics
  claim if (old self).has(key) {
    succeeds and @position(key) == @wrap(to) and @size() == (old self).size()
  } else {
    fails :missing and identical(self, old self)
  }

  claim @is_same_apart_from(key, old self)

  index = @places.position(key) else fail :missing
  before = @places.value_at(index)
  position = @wrap(to)
  old_cell = @plane.cell_of(before.position)
  new_cell = @plane.cell_of(position)
  if new_cell == old_cell {
    @cells.set_position(old_cell, before.slot, position)
    @places.value_at(index).position = position
    return
  }

  if @cells.remove(old_cell, before.slot) is some(shifted) { @places[shifted].slot = before.slot }
  slot = @cells.add(new_cell, Item { key, position })
  @places.value_at(index) = Place { position, slot }
}

// Removes an item and returns where it was, or returns none if there's no such item.
pub fn Grid.remove(edit self, key: K) -> ignorable Point? {
  claim never panics
  claim result == (old self).position(key) and @position(key) is none
  claim @size() == (old self).size() - Int(result is not none)
  claim @is_same_apart_from(key, old self)

  place = try @places.swap_remove(key)
  if @places_high_water.note_removal(@places.size) { @places.shrink_to_fit() }
  if @cells.remove(@plane.cell_of(place.position), place.slot) is some(shifted) {
    @places[shifted].slot = place.slot
  }

  place.position
}

// Returns the key of each item that's at most `radius` from `center`, once, in no particular order.
pub fn Grid.within(self, center: Point, radius: Int) -> List<K> {
  claim never panics
  claim every key: K { result.has(key) == @is_near(key, center, radius) }
  claim is_distinct(result)

  var found = List<K>()
  origin = @wrap(center)
  nearby = @cells_near(origin, radius)
  for done, index in nearby {
    invariant is_distinct(found)
    invariant every key: K {
      found.has(key) == (@is_near(key, origin, radius) and nearby[..done].has(@bucket_of(key)))
    }

    prove not nearby[..done].has(index)
    for slot, item in @cells.occupied.value_at(index).items {
      invariant is_distinct(found)
      invariant every key: K {
        found.has(key)
          == (@is_near(key, origin, radius)
            and (nearby[..done].has(@bucket_of(key))
              or (@bucket_of(key) == index and @places[key].slot < slot)))
      }

      prove @cells.item_at(@cells.occupied.key_at(index), slot) == item
      prove @bucket_of(item.key) == index and @places[item.key].slot == slot
      prove every key: K {
        if @bucket_of(key) == index and @places[key].slot == slot { key == item.key }
      }

      if @plane.is_within(origin, item.position, radius) { found.push(item.key) }
    }
  }

  found
}

// Calls `visit` for each item that `within` would return, with its key and the shortest step from
// `center` to it. This copies no keys, and stops at the first call that fails.
pub fn Grid.each_within<K: Key + Owned + Copy, E>(
  self,
  center: Point,
  radius: Int,
  visit: fn(K, Point) fails E,
) fails E {
  origin = @wrap(center)
  for index in @cells_near(origin, radius) {
    for slot, item in @cells.occupied.value_at(index).items {
      prove @cells.item_at(@cells.occupied.key_at(index), slot) == item
      prove @plane.is_wrapped(item.position)
      if @plane.is_within(origin, item.position, radius) {
        visit(item.key, @plane.offset(origin, item.position))
      }
    }
  }
}

// Returns the occupied cells that touch the square around a query's circle.
fn Grid.cells_near(self, origin: Point, radius: Int) -> List<Size> {
  proved require @plane.is_wrapped(origin)
  claim radius >= 0 or result.is_empty()
  claim every index in result { index < @cells.occupied.size }
  claim is_distinct(result)
  claim every key: K {
    if @is_near(key, origin, radius) { result.has(@bucket_of(key)) }
  } by {
    if @position(key) is some(position) {
      plane.circle_is_in_square(@plane, origin, position, radius)
    }
  }

  if radius < 0 { return [] }
  @cells.find(@plane.x.span(origin.x, radius), @plane.y.span(origin.y, radius))
}

// Whether two grids have the same shape, and agree on where every other item is.
pub spec fn Grid.is_same_apart_from(self, key: K, other: Grid<K>) -> Bool {
  @plane == other.plane and every rest: K { rest == key or @position(rest) == other.position(rest) }
}

// Whether there's an item with this key, at most `radius` from `center`.
pub spec fn Grid.is_near(self, key: K, center: Point, radius: Int) -> Bool {
  @position(key) is some(position) and @plane.reaches(center, position, radius)
}

// The position of an item's cell among the occupied ones, or -1 if there's no such item.
spec fn Grid.bucket_of(self, key: K) -> Int {
  position = @position(key) else return -1
  @cells.occupied.position(@plane.cell_of(position)) else -1
}
