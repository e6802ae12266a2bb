// The geometry of the plane, apart from any items in it.

import ./axis { Axis }

pub data Point { x: Int, y: Int }
pub data Cell { column: Int, row: Int }
pub data Plane { x: Axis, y: Axis }

pub spec fn Plane.is_wrapped(self, point: Point) -> Bool {
  @x.is_wrapped(point.x) and @y.is_wrapped(point.y)
}

pub fn Plane.wrap(self, point: Point) -> Point {
  Point { x: @x.wrap(point.x), y: @y.wrap(point.y) }
}

// Returns the cell that a wrapped point is in.
pub fn Plane.cell_of(self, point: Point) -> Cell {
  Cell { column: @x.cell_of(point.x), row: @y.cell_of(point.y) }
}

// Whether two wrapped points are at most `radius` apart. This is a query's inner loop, so it's
// written to have just one branch that's hard to predict.
pub fn Plane.is_within(self, from: Point, to: Point, radius: Int) -> Bool {
  // A gap that's too large for an Int is larger than any radius.
  across = Int.of(@x.gap(from.x, to.x)) else return false
  down = Int.of(@y.gap(from.y, to.y)) else return false
  i128(across) * across + i128(down) * down <= i128(radius) * radius
}

// Returns the shortest step between two wrapped points that are within some radius of each other.
pub fn Plane.offset(self, from: Point, to: Point) -> Point {
  Point { x: @x.offset(from.x, to.x), y: @y.offset(from.y, to.y) }
}
