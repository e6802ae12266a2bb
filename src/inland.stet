// The part of the plane where the fast paths work: spots are exact, nothing has to wrap, and
// coordinates are small enough that nothing overflows and a division is one multiplication.

part proofs/inland

import ./axis { Axis }
import ./plane { Plane, Point }
import ./tile { max_side }

// The inland goes this many tiles from zero, unless the world ends first.
const extent = 1 << 30

// Like any coordinate, this is measured from zero.
pub type Coordinate = Int where -extent * max_side <= it <= extent * max_side
pub type TileNumber = Int where -extent <= it <= extent
pub type Margin = Int where 0 <= it <= max_side / 2
pub type CellSize = Int where 1 <= it <= max_side / 2

// A center, measured from the start of the first tile that its circle reaches.
pub type FromFirstTile = Int where 0 <= it < max_side + max_side / 2

pub type Inland {
  pub readonly cell_size: CellSize,
  // 2^64 divided by a tile's side, rounded up.
  reciprocal: u64,
  left: Coordinate,
  right: Coordinate,
  top: Coordinate,
  bottom: Coordinate,
}

// If cells are too large for spots to be exact, the inland is empty.
pub fn Inland.of(plane: Plane) -> Inland {
  cell_size = CellSize.of(plane.x.cell_size)
    else return Inland { cell_size: 1, reciprocal: 0, left: 1, right: 0, top: 1, bottom: 0 }

  (left, right) = ends_of(plane.x, cell_size)
  (top, bottom) = ends_of(plane.y, cell_size)
  Inland {
    cell_size,
    reciprocal: u64.max_value() / u64(2 * cell_size) + 1,
    left,
    right,
    top,
    bottom,
  }
}

fn ends_of(axis: Axis, cell_size: CellSize) -> (Coordinate, Coordinate) {
  far = extent * 2 * cell_size
  if axis.period is some(period) { (0, min(period - 1, far)) } else { (-far, far) }
}

spec fn Inland.can_divide(self) -> Bool {
  1 << 64 <= @reciprocal * 2 * @cell_size < (1 << 64) + 2 * @cell_size
}

spec fn Inland.is_in_reach(self, coordinate: Int, margin: Int) -> Bool {
  -extent * 2 * @cell_size + margin <= coordinate <= extent * 2 * @cell_size - margin
}

// Whether all of the square that goes `margin` each way from a point is inland.
pub inline fn Inland.has(self, point: Point, margin: Margin) -> Bool {
  @left + margin <= point.x <= @right - margin and @top + margin <= point.y <= @bottom - margin
}

// Returns the column or the row of the tile that an inland coordinate is in.
internal inline fn Inland.tile_of(self, coordinate: Coordinate) -> Int {
  proved require @can_divide(), @is_in_reach(coordinate, 0)
  claim never panics
  claim 0 <= coordinate - result * 2 * @cell_size < 2 * @cell_size and -extent <= result <= extent

  // The shift makes the coordinate positive. It's then at most 2^45, and the reciprocal's error of
  // less than 1 is too small to change the quotient.
  shifted = u64(coordinate + extent * 2 * @cell_size)
  proof multiplying_divides(shifted, 2 * @cell_size, @reciprocal)
  Int(shifted.mul_high(@reciprocal)) - extent
}

// Returns the tile that's `margin` before a coordinate, and the coordinate from that tile's start.
internal inline fn Inland.tile_before(
  self,
  coordinate: Coordinate,
  margin: Margin,
) -> (TileNumber, FromFirstTile) {
  proved require @can_divide(), @is_in_reach(coordinate, margin)
  claim never panics
  claim result.1 == coordinate - 2 * result.0 * @cell_size
    and margin <= result.1 < margin + 2 * @cell_size

  tile = @tile_of(coordinate - margin)
  (tile, coordinate - tile * 2 * @cell_size)
}
