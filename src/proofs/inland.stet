// Why the inland's arithmetic is exact.

part of inland

// What the fast paths rely on.
pub proof fn inland_is_simple(plane: Plane, point: Point, margin: Margin) {
  require plane.x.cell_size == plane.y.cell_size, Inland.of(plane).has(point, margin)

  spec inland = Inland.of(plane)
  claim inland.cell_size == plane.x.cell_size and inland.can_divide()
  claim inland.is_in_reach(point.x, margin) and inland.is_in_reach(point.y, margin)
  claim plane.x.is_wrapped(point.x - margin) and plane.x.is_wrapped(point.x + margin)
  claim plane.y.is_wrapped(point.y - margin) and plane.y.is_wrapped(point.y + margin)
}

proof fn multiplying_divides(n: Int, divisor: Int, reciprocal: Int) {
  require 0 <= n <= 1 << 45, 0 < divisor <= max_side
  require 1 << 64 <= reciprocal * divisor < (1 << 64) + divisor
  claim n * reciprocal / (1 << 64) == n / divisor

  // The reciprocal's error, even times n, is too small to carry into the quotient.
  prove 0 <= n * (reciprocal * divisor - (1 << 64)) < 1 << 64

  quotient = n / divisor
  prove quotient * (1 << 64) * divisor <= n * reciprocal * divisor
  prove n * reciprocal * divisor < (quotient + 1) * (1 << 64) * divisor
}
