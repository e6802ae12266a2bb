// Examples of making a grid, and of inserting, moving and removing its items. Each kind of query
// has its own in tests/.
import ./tests/helpers { at }

test "an item stays where it was put until it's removed" {
  var grid = Grid<Text>.new(cell_size: 10)
  grid.insert("wren", at(3, -40))
  expect grid.size() == 1 and grid.has("wren") and grid.position("wren") == at(3, -40)
  expect grid.remove("wren") == at(3, -40)
  expect grid.size() == 0 and not grid.has("wren") and grid.position("wren") is none
  expect grid.remove("wren") is none
}

test "a position is wrapped only on an axis that wraps" {
  var grid = Grid<Text>.new(cell_size: 10, wrap_y: 100)
  grid.insert("wren", at(-1, -1))
  expect grid.position("wren") == at(-1, 99)
}

test "an axis doesn't wrap if its length is left out, or is none" {
  var grid = each(Grid<Text>.new(cell_size: 10), Grid<Text>.new(cell_size: 10, wrap_x: none))
  var seen = List<(Text, Point)>()
  grid.insert("wren", at(98, 24))
  expect grid.within(at(1, 20), 97).is_empty()
  grid.each_within(at(1, 20), 98, (key, offset) => seen.push((key, offset)))
  expect seen == [("wren", at(97, 4))]
}

test "a key can't be inserted twice, and trying changes nothing" {
  var grid = Grid<Text>.new(cell_size: 10)
  grid.insert("wren", at(1, 1))
  expect grid.insert("wren", at(50, 50)) fails :already_present
  expect grid.position("wren") == at(1, 1) and grid.size() == 1 and grid.occupied_cells() == 1
}

test "an item that isn't there can't be moved, and trying changes nothing" {
  var grid = Grid<Text>.new(cell_size: 10)
  expect grid.move("wren", at(1, 2)) fails :missing
  expect grid.size() == 0 and grid.occupied_cells() == 0

  grid.insert("robin", at(1, 2))
  expect grid.move("wren", at(1, 2)) fails :missing
  expect grid.position("robin") == at(1, 2) and not grid.has("wren")
  expect grid.size() == 1 and grid.occupied_cells() == 1
}

test "a cell is dropped with its last item, whichever leaves first" {
  var grid = Grid<Int>.new(cell_size: 10)
  for key in 0..3 { grid.insert(key, at(key, key)) }
  first = each(0..3)
  for step in 0..3 {
    expect grid.occupied_cells() == 1
    key = (first + step) % 3
    expect grid.remove(key) == at(key, key)
  }

  expect grid.occupied_cells() == 0
}

test "an item is found where it moved to, and not where it was" {
  var grid = Grid<Text>.new(cell_size: 10, wrap_x: 100)
  grid.insert("wren", at(1, 1))
  grid.insert("robin", at(2, 2))
  destination = each(at(8, 8), at(55, 55), at(-1, 1))
  grid.move("wren", destination)
  expect grid.position("wren") == grid.wrap(destination)
  expect grid.within(destination, 0) == ["wren"] and grid.within(at(1, 1), 1).is_empty()
  expect grid.remove("robin") == at(2, 2) and grid.occupied_cells() == 1
}

// The claims on `insert` take their limit from this constant, so they'd hold of any smaller one.
test "a grid holds as many items as README.md says" { expect max_size == 4_294_967_294 }
