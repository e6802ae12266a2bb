// Examples of making a grid, and of inserting, moving and removing its items. Each kind of query
// has its own in tests/.
import ./tests/helpers { at, chain_and_loner }

test "an item stays where it was put until it's removed" {
  var grid = Grid<Text>.new(cell_size: 10)
  grid.insert("wren", at(3, -40))
  expect grid.size() == 1 and grid.has("wren") and grid.position("wren") == at(3, -40)
  expect grid.remove("wren") == at(3, -40)
  expect grid.size() == 0 and not grid.has("wren") and grid.position("wren") is none
  expect grid.remove("wren") is none
}

test "a position is wrapped only on an axis that wraps" {
  var grid = Grid<Text>.new(cell_size: 10, wrap_y: 100)
  grid.insert("wren", at(-1, -1))
  expect grid.position("wren") == at(-1, 99)
}

test "an axis doesn't wrap if its length is left out, or is none" {
  var grid = each(Grid<Text>.new(cell_size: 10), Grid<Text>.new(cell_size: 10, wrap_x: none))
  var seen = List<(Text, Point)>()
  grid.insert("wren", at(98, 24))
  expect grid.within(at(1, 20), 97).is_empty()
  grid.each_within(at(1, 20), 98, (key, offset) => seen.push((key, offset)))
  expect seen == [("wren", at(97, 4))]
}

test "a key can't be inserted twice, and trying changes nothing" {
  var grid = Grid<Text>.new(cell_size: 10)
  grid.insert("wren", at(1, 1))
  expect grid.insert("wren", at(50, 50)) fails :already_present
  expect grid.position("wren") == at(1, 1) and grid.size() == 1 and grid.occupied_cells() == 1
}

test "an item that isn't there can't be moved, and trying changes nothing" {
  var grid = Grid<Text>.new(cell_size: 10)
  expect grid.move("wren", at(1, 2)) fails :missing
  expect grid.size() == 0 and grid.occupied_cells() == 0

  grid.insert("robin", at(1, 2))
  expect grid.move("wren", at(1, 2)) fails :missing
  expect grid.position("robin") == at(1, 2) and not grid.has("wren")
  expect grid.size() == 1 and grid.occupied_cells() == 1
}

test "a cell is dropped with its last item, whichever leaves first" {
  var grid = Grid<Int>.new(cell_size: 10)
  for key in 0..3 { grid.insert(key, at(key, key)) }
  first = each(0..3)
  for step in 0..3 {
    expect grid.occupied_cells() == 1
    key = (first + step) % 3
    expect grid.remove(key) == at(key, key)
  }

  expect grid.occupied_cells() == 0
}

test "an item is found where it moved to, and not where it was" {
  var grid = Grid<Text>.new(cell_size: 10, wrap_x: 100)
  grid.insert("wren", at(1, 1))
  grid.insert("robin", at(2, 2))
  destination = each(at(8, 8), at(55, 55), at(-1, 1))
  grid.move("wren", destination)
  expect grid.position("wren") == grid.wrap(destination)
  expect grid.within(destination, 0) == ["wren"] and grid.within(at(1, 1), 1).is_empty()
  expect grid.remove("robin") == at(2, 2) and grid.occupied_cells() == 1
}

test "a refusal says what was wrong" {
  var grid = chain_and_loner(), messages = List<Text>()
  grid.insert("a", at(0, 0)) catch e { messages.push("{e}") }
  grid.move("z", at(0, 0)) catch e { messages.push("{e}") }
  expect messages
    == ["the grid already has an item with that key", "the grid has no item with that key"]
}

test "a grid and its copy change apart" {
  var original = chain_and_loner()
  var copied = copy original
  copied.move("a", at(50, 1))
  copied.remove("b")
  original.insert("e", at(50, 2))
  expect original.size() == 5 and original.position("a") == at(98, 0)
  expect original.within(at(50, 0), 5).sorted() == ["d", "e"]
  expect copied.size() == 3 and copied.within(at(50, 0), 5).sorted() == ["a", "d"]
}

test "in a world of one spot, every query finds each item there once" {
  var grid = Grid<Text>.new(cell_size: 10, wrap_x: 1, wrap_y: 1), seen = List<Neighbour<Text>>()
  grid.insert("a", at(Int.min_value(), 7))
  grid.insert("b", at(-3, Int.max_value()))
  expect grid.position("a") == at(0, 0) and grid.position("b") == at(0, 0)
  expect grid.occupied_cells() == 1 and grid.within(at(5, -5), 0).sorted() == ["a", "b"]

  grid.each_within(at(5, -5), 0, (key, offset) => seen.push(Neighbour<Text> { key, offset }))
  for found in [seen, grid.nearest(at(5, -5), 1), grid.within_rectangle(at(5, -5), 9, 9)] {
    expect found.map(item => item.key).sorted() == ["a", "b"]
    expect found.all(item => item.offset == at(0, 0))
  }
}

test "none is a key like any other" {
  var grid = Grid<Int?>.new(cell_size: 10)
  grid.insert(none, at(0, 0))
  grid.insert(0, at(3, 4))
  grid.move(none, at(30, 40))
  expect grid.size() == 2
  expect grid.nearest(at(0, 0), 2) == [
    Neighbour<Int?> { key: 0, offset: at(3, 4) },
    Neighbour<Int?> { key: none, offset: at(30, 40) },
  ]

  expect grid.remove(none) == at(30, 40)
  expect grid.has(0) and not grid.has(none)
}

// The claims on `insert` take their limit from this constant, so they'd hold of any smaller one.
test "a grid holds as many items as README.md says" { expect max_size == 4_294_967_294 }
