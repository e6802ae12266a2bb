// What the searches for the nearest and in a rectangle return.

import ./plane { Point }

// An item that was found, and the step to it from the center of `nearest` or a rectangle's corner.
pub data Neighbour<K: Key + Owned + Copy> { key: K, offset: Point }
