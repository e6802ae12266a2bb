// Why sifting in 16 bits loses nothing.

part of sieve

// The sieve's arithmetic is exact, for any spot and any center.
pub proof fn sieve_is_exact(spot: Spot, x: FromTile, y: FromTile, radius: Radius) {
  require x_of(spot) < max_side, y_of(spot) < max_side

  spec step = step_to(spot, bias_for(x, y))
  spec dx = x_of(spot) - x
  spec dy = y_of(spot) - y
  claim across(step) == dx and down(step) == dy
  claim passes(step, radius) == (dx * dx + dy * dy <= radius * radius)
}
