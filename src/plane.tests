test "a squared gap is exact as far as any radius reaches" {
  plane = Plane { x: Axis { cell_size: 1, period: none }, y: Axis { cell_size: 1, period: 10 } }
  high = Int.max_value()
  from = Point { x: 0, y: 1 }
  expect plane.squared_gap(from, Point { x: -3, y: 7 }) == 25
  expect plane.squared_gap(from, Point { x: high, y: 0 }) == i128(high) * high + 1
  expect plane.squared_gap(from, Point { x: Int.min_value(), y: 1 }) is none
}
