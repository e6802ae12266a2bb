// Why the quick ways to find a position's tile and spot are right.

part of layout

pub proof fn cell_gives_tile(plane: Plane, position: Point) {
  claim is_address_of(address_of(plane.cell_of(position)), plane, position)
  claim quarter_of(plane.cell_of(position)) == quarter_at(plane, position)

  axis.tiles_are_pairs_of_cells(plane.x, position.x)
}

// If a coordinate near zero seems to be in an item's tile by wrapping arithmetic, it really is.
pub proof fn wrapping_is_harmless(axis: Axis, item: Int, coordinate: Int, measured: Int) {
  require axis.cell_size <= max_side / 2, Int.min_value() <= item <= Int.max_value()
  require -(1 << 50) <= coordinate <= 1 << 50, 0 <= measured < 2 * axis.cell_size
  require measured == coordinate -% axis.tile_of(item) *% (2 * axis.cell_size)
  claim axis.tile_of(coordinate) == axis.tile_of(item) and axis.in_tile(coordinate) == measured
}
