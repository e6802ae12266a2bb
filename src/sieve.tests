import ./tile { spot_at }

type Inside = Int where 0 <= it < max_side

fn compare_with_plain(points: [(Inside, Inside)], x: FromTile, y: FromTile, radius: Radius) {
  var spots = List<Spot>(), expected: u32 = 0
  for slot, (spot_x, spot_y) in points {
    spots.push(spot_at(spot_x, spot_y))
    if (spot_x - x).pow(2) + (spot_y - y).pow(2) <= radius * radius { expected |= u32(1) << slot }
  }

  spots.grow_by(lanes, 0)
  expect lanes_within(steps_from(spots, 0, bias_for(x, y)), points.size, radius) == expected
}

test "a sieve passes just the items in its circle" (
  spots: List<(Inside, Inside)>,
  x: FromTile,
  y: FromTile,
  radius: Radius,
) {
  if not spots.is_empty() { compare_with_plain(spots.first_items(lanes), x, y, radius) }
}

test "the largest circle is exact from the farthest centers" {
  last = max_side - 1
  centers = [-max_side, 0, last, last + max_radius]
  compare_with_plain(
    [(0, 0), (last, 0), (0, last), (last, last)],
    each(centers),
    each(centers),
    max_radius,
  )
}
