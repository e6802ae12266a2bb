fn inland_with(cell_size: Int, period: Int?) -> Inland {
  axis = Axis { cell_size, period }
  Inland.of(Plane { x: axis, y: axis })
}

test "multiplying finds the same tile as dividing, out to the inland's ends" {
  for cell_size in 1..=max_side / 2 {
    inland = inland_with(cell_size, none)
    for coordinate in [inland.left, inland.left + 1, -1, 0, inland.right - 1, inland.right] {
      expect inland.tile_of(coordinate) == coordinate.floor_div(2 * cell_size)
    }
  }
}

test "the inland stops at the edges of a world that wraps" {
  inland = inland_with(10, 95)
  expect inland.has(Point { x: 5, y: 89 }, 5)
  expect not inland.has(Point { x: 4, y: 89 }, 5) and not inland.has(Point { x: 5, y: 90 }, 5)
}

test "nothing is inland if spots are rounded" {
  expect not inland_with(max_side / 2 + 1, none).has(Point { x: each(0, 1), y: each(0, 1) }, 0)
}
