fn at(x: Int, y: Int) -> Point { Point { x, y } }

test "an item stays where it was put until it's removed" {
  var grid = Grid<Text>.new(cell_size: 10)
  grid.insert("wren", at(3, -40))
  expect grid.size() == 1 and grid.has("wren") and grid.position("wren") == at(3, -40)
  expect grid.remove("wren") == at(3, -40)
  expect grid.size() == 0 and not grid.has("wren") and grid.position("wren") is none
  expect grid.remove("wren") is none
}

test "a position is wrapped only on an axis that wraps" {
  var grid = Grid<Text>.new(cell_size: 10, wrap_y: 100)
  grid.insert("wren", at(-1, -1))
  expect grid.position("wren") == at(-1, 99)
}

test "a key can't be inserted twice" {
  var grid = Grid<Text>.new(cell_size: 10)
  grid.insert("wren", at(1, 1))
  expect grid.insert("wren", at(50, 50)) fails :already_present
  expect grid.position("wren") == at(1, 1) and grid.occupied_cells() == 1
}

test "a cell is dropped with its last item, whichever leaves first" {
  var grid = Grid<Int>.new(cell_size: 10)
  for key in 0..3 { grid.insert(key, at(key, key)) }
  first = each(0..3)
  for step in 0..3 {
    expect grid.occupied_cells() == 1
    key = (first + step) % 3
    expect grid.remove(key) == at(key, key)
  }

  expect grid.occupied_cells() == 0
}
