// Tracks points that move in a plane, and finds those within a radius of any spot, those nearest
// to it, or those in a rectangle.
//
// Coordinates are Ints, in whatever unit suits you, so no answer depends on rounding. Any Int will
// do, and either axis may wrap around.

pub module

import ./src/axis
import ./src/grid
import ./src/neighbour
import ./src/plane
import ./src/points

// Its calls, and their claims, are in src/grid.stet.
pub type Grid<K: Key + Owned + Copy> = grid.Grid<K>

pub type Point = plane.Point

// An item that `nearest` or `within_rectangle` found: its `key`, and its `offset` from the center
// or the corner.
pub type Neighbour<K: Key + Owned + Copy> = neighbour.Neighbour<K>

// An Int of 1 or more. Check one that comes from outside with `Length.of(n) else …`, and refuse it
// in the `else`. Never give the check's result straight to `Grid.new`: a bad length would be none,
// which there means that the axis doesn't wrap. README.md has a whole example.
pub type Length = axis.Length

// Either `already_present` or `missing`.
pub type KeyError = grid.KeyError

// The most items that a grid can hold, which is over four billion.
pub const max_size = points.max_items
