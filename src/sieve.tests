import ./tile { Address, Tile, spot_at, x_of, y_of }

type Inside = Int where 0 <= it < max_side

fn plain_slots_within(tile: Tile, x: Int, y: Int, radius: Int) -> u64 {
  var mask: u64 = 0
  for slot in 0..tile.size {
    spot = tile.spot(u32(slot))
    if (x_of(spot) - x).pow(2) + (y_of(spot) - y).pow(2) <= radius * radius {
      mask |= u64(1) << slot
    }
  }

  mask
}

fn tile_of(spots: [(Inside, Inside)]) -> Tile {
  var tile = Tile.new(Address { column: 0, row: 0 })
  for (x, y) in spots.first_items(40) { _ = tile.push(0, spot_at(x, y)) }
  tile
}

test "a sieve passes just the items in its circle" (
  spots: List<(Inside, Inside)>,
  x: Coordinate,
  y: Coordinate,
  radius: Radius,
) {
  tile = tile_of(spots)
  expect slots_within(tile.blocks, origin_at(x, y), radius)
    == plain_slots_within(tile, x, y, radius)
}

test "the largest circle is exact from the farthest centers, and reaches no unused lane" {
  last = max_side - 1
  tile = tile_of([(0, 0), (last, 0), (0, last), (last, last)])
  centers = [-max_side, -max_radius, 0, last, last + max_radius, max_side + max_radius]
  (x, y) = (each(centers), each(centers))
  expected = plain_slots_within(tile, x, y, max_radius)
  expect slots_within(tile.blocks, origin_at(x, y), max_radius) == expected
}
