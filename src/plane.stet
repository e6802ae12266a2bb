// The geometry of the plane, apart from any items in it.

import ./axis { Axis }

pub data Point { x: Int, y: Int }
pub data Cell { column: Int, row: Int }
pub data Plane { x: Axis, y: Axis }

pub spec fn Plane.is_wrapped(self, point: Point) -> Bool {
  @x.is_wrapped(point.x) and @y.is_wrapped(point.y)
}

// Whether any two points are at most `radius` apart, in exact arithmetic.
pub spec fn Plane.reaches(self, from: Point, to: Point, radius: Int) -> Bool {
  across = @x.distance(from.x, to.x)
  down = @y.distance(from.y, to.y)
  radius >= 0 and across * across + down * down <= radius * radius
}

// The square of the distance between any two points, in exact arithmetic.
pub spec fn Plane.squared_distance(self, from: Point, to: Point) -> Int {
  opaque

  across = @x.distance(from.x, to.x)
  down = @y.distance(from.y, to.y)
  across * across + down * down
}

pub fn Plane.wrap(self, point: Point) -> Point {
  claim @is_wrapped(result)
  claim @x.is_same_spot(result.x, point.x) and @y.is_same_spot(result.y, point.y)
  claim every other: Point {
    every radius: Int {
      @reaches(result, other, radius) == @reaches(point, other, radius)
    }
  }

  Point { x: @x.wrap(point.x), y: @y.wrap(point.y) }
}

// Returns the cell that a wrapped point is in.
pub fn Plane.cell_of(self, point: Point) -> Cell {
  Cell { column: @x.cell_of(point.x), row: @y.cell_of(point.y) }
}

// Returns the square of the distance between two wrapped points. It's none if they're too far apart
// along an axis for any radius to reach.
internal inline fn Plane.squared_gap(self, from: Point, to: Point) -> i128? {
  proved require @is_wrapped(from), @is_wrapped(to)
  claim never panics
  claim if result is some(squared) {
    squared == @squared_distance(from, to)
  } else {
    @squared_distance(from, to) > Int.max_value() * Int.max_value()
  }

  @sum_of_squared_gaps(from, to)
}

// Whether two wrapped points are at most `radius` apart. A circle's search asks this wherever the
// sieve can't decide. It does so in a closure, where the requirement of `squared_gap` can't be
// proved.
pub fn Plane.is_within(self, from: Point, to: Point, radius: Int) -> Bool {
  claim if @is_wrapped(from) and @is_wrapped(to) and radius >= 0 {
    result == @reaches(from, to, radius)
  }

  @sum_of_squared_gaps(from, to) is some(squared) and squared <= i128(radius) * radius
}

// It's none if either gap is too large for an Int, and so is larger than any radius.
inline fn Plane.sum_of_squared_gaps(self, from: Point, to: Point) -> i128? {
  across = try Int.of(@x.gap(from.x, to.x))
  down = try Int.of(@y.gap(from.y, to.y))
  i128(across) * across + i128(down) * down
}

// Returns the shortest step between two wrapped points that are within some radius of each other.
pub fn Plane.offset(self, from: Point, to: Point) -> Point {
  Point { x: @x.offset(from.x, to.x), y: @y.offset(from.y, to.y) }
}
