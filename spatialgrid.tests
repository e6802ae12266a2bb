import ./tests/helpers { at }

test "an item stays where it was put until it's removed" {
  var grid = Grid<Text>.new(cell_size: 10)
  grid.insert("wren", at(3, -40))
  expect grid.size() == 1 and grid.has("wren") and grid.position("wren") == at(3, -40)
  expect grid.remove("wren") == at(3, -40)
  expect grid.size() == 0 and not grid.has("wren") and grid.position("wren") is none
  expect grid.remove("wren") is none
}

test "a position is wrapped only on an axis that wraps" {
  var grid = Grid<Text>.new(cell_size: 10, wrap_y: 100)
  grid.insert("wren", at(-1, -1))
  expect grid.position("wren") == at(-1, 99)
}

test "an axis doesn't wrap if its length is left out, or is none" {
  var grid = each(Grid<Text>.new(cell_size: 10), Grid<Text>.new(cell_size: 10, wrap_x: none))
  var seen = List<(Text, Point)>()
  grid.insert("wren", at(98, 24))
  expect grid.within(at(1, 20), 97).is_empty()
  grid.each_within(at(1, 20), 98, (key, offset) => seen.push((key, offset)))
  expect seen == [("wren", at(97, 4))]
}

test "a key can't be inserted twice" {
  var grid = Grid<Text>.new(cell_size: 10)
  grid.insert("wren", at(1, 1))
  expect grid.insert("wren", at(50, 50)) fails :already_present
  expect grid.position("wren") == at(1, 1) and grid.occupied_cells() == 1
}

test "a cell is dropped with its last item, whichever leaves first" {
  var grid = Grid<Int>.new(cell_size: 10)
  for key in 0..3 { grid.insert(key, at(key, key)) }
  first = each(0..3)
  for step in 0..3 {
    expect grid.occupied_cells() == 1
    key = (first + step) % 3
    expect grid.remove(key) == at(key, key)
  }

  expect grid.occupied_cells() == 0
}

test "the boundary is included, and the corners of the square aren't" {
  var grid = Grid<Text>.new(cell_size: each(1, 2, 5, 7, 1000))
  grid.insert("on the circle", at(3, -4))
  grid.insert("on an axis", at(-5, 0))
  grid.insert("just outside", at(5, 1))
  grid.insert("in a corner", at(4, 4))
  expect grid.within(at(0, 0), 5).sorted() == ["on an axis", "on the circle"]
}

test "a radius of zero finds what's on the spot, and a negative one finds nothing" {
  var grid = Grid<Int>.new(cell_size: 10)
  grid.insert(1, at(2, 2))
  grid.insert(2, at(2, 2))
  grid.insert(3, at(2, 3))
  expect grid.within(at(2, 2), 0).sorted() == [1, 2]
  expect grid.within(at(2, 2), each(-1, Int.min_value())).is_empty()
}

test "a query reaches across a narrow last cell" {
  // The cells start at 0, 33, 66 and 99, so these two points are two cells apart.
  var grid = Grid<Text>.new(cell_size: 33, wrap_x: 100)
  grid.insert("wren", at(98, 0))
  expect grid.within(at(0, 0), 2) == ["wren"] and grid.within(at(0, 0), 1).is_empty()
}

test "a query reaches across a corner only if both axes wrap" {
  wrap_x: Length? = each(none, some(100))
  wrap_y: Length? = each(none, some(50))
  var grid = Grid<Text>.new(7, wrap_x, wrap_y)
  grid.insert("wren", at(98, 48))
  expect grid.within(at(1, 2), 5).size == Int(wrap_x is not none and wrap_y is not none)
}

test "a radius larger than the world finds each item once" {
  var grid = Grid<Int>.new(cell_size: each(1, 3, 10, 11), wrap_x: 10, wrap_y: 10)
  for key in 0..4 { grid.insert(key, at(key * 3, 9 - key)) }
  expect grid.within(at(5, 5), each(8, 25, Int.max_value())).sorted() == [0, 1, 2, 3]
}

test "a huge query doesn't visit the empty cells" {
  var grid = Grid<Text>.new(cell_size: 1, wrap_x: each(none, some(Int.max_value())))
  grid.insert("near", at(0, 0))
  grid.insert("far", at(3 << 50, 4 << 50))
  expect grid.within(at(0, 0), (5 << 50) - 1) == ["near"]
  expect grid.within(at(0, 0), each(5 << 50, Int.max_value())).sorted() == ["far", "near"]
}

test "a huge query doesn't visit the empty tiles, even with more than a few items" {
  var grid = Grid<Int>.new(cell_size: 1, wrap_x: each(none, some(Int.max_value())))
  for key in 0..20 { grid.insert(key, at(key << 50, key << 50)) }
  expect grid.within(at(0, 0), each(1 << 60, Int.max_value())).size == 20
}

test "distances are exact at the ends of Int" {
  low = Int.min_value()
  high = Int.max_value()
  var grid = Grid<Text>.new(cell_size: each(1, 3, high))
  grid.insert("east", at(high, 0))
  grid.insert("nearly east", at(high, 1))
  grid.insert("west", at(low, 0))
  grid.insert("corner", at(high, high))
  expect grid.within(at(0, 0), high) == ["east"]
  expect grid.within(at(-1, 0), high) == ["west"]
  expect grid.within(at(low, low), high).is_empty()
}

test "an item is found where it moved to, and not where it was" {
  var grid = Grid<Text>.new(cell_size: 10, wrap_x: 100)
  grid.insert("wren", at(1, 1))
  grid.insert("robin", at(2, 2))
  destination = each(at(8, 8), at(55, 55), at(-1, 1))
  grid.move("wren", destination)
  expect grid.position("wren") == grid.wrap(destination)
  expect grid.within(destination, 0) == ["wren"] and grid.within(at(1, 1), 1).is_empty()
  expect grid.remove("robin") == at(2, 2) and grid.occupied_cells() == 1
}

test "an item that isn't there can't be moved" {
  var grid = Grid<Text>.new(cell_size: 10)
  expect grid.move("wren", at(1, 1)) fails :missing
  expect grid.size() == 0 and grid.occupied_cells() == 0
}

test "a refused insert or move changes nothing" {
  var grid = Grid<Text>.new(cell_size: 10)
  grid.insert("a", at(1, 2))
  expect grid.insert("a", at(50, 50)) fails :already_present
  expect grid.move("b", at(1, 2)) fails :missing
  expect grid.position("a") == at(1, 2) and not grid.has("b")
  expect grid.size() == 1 and grid.occupied_cells() == 1
}

test "each_within says which way a neighbour is, even across an edge" {
  var grid = Grid<Text>.new(cell_size: 10, wrap_x: 100), seen = List<(Text, Point)>()
  grid.insert("wren", at(98, 24))
  grid.each_within(at(1, 20), 5, (key, offset) => seen.push((key, offset)))
  expect seen == [("wren", at(-3, 4))]
}

data TooClose {}

test "each_within stops at the first visit that fails" {
  var grid = Grid<Int>.new(cell_size: 10), visits = 0
  for key in 0..3 { grid.insert(key, at(0, 0)) }
  expect grid.each_within(at(0, 0), 1, (_, _) => {
    visits += 1
    fail TooClose {}
  }) fails TooClose {}

  expect visits == 1
}

// The radii take the fast path, the general one, and the one that measures every item.
test "a query finds all of a crowd that's too large for one batch, and can stop partway" {
  var grid = Grid<Int>.new(cell_size: 100), seen = List<(Int, Point)>(), visits = 0
  crowd = List.filled_by(400, key => (key, at(key % 20 - 10, key / 20 - 10)))
  for (key, position) in crowd { grid.insert(key, position) }
  radius = each(100, 101, 1 << 20)
  grid.each_within(at(0, 0), radius, (key, offset) => seen.push((key, offset)))
  expect seen.sorted_by(item => item.0) == crowd

  expect grid.each_within(at(0, 0), radius, (_, _) => {
    visits += 1
    if visits == 200 { fail TooClose {} }
  }) fails TooClose {}

  expect visits == 200
}

test "rounding the positions in large cells loses nothing on a circle's edge" {
  // Spots are rounded down to multiples of 2^11 here, which makes this step look its longest.
  var grid = Grid<Int>.new(cell_size: 1_000_000)
  for key in 1..=20 { grid.insert(key, at(-900_000, key)) }
  for step in 1..=40 {
    corner = at(step << 11, step << 11)
    if step == 1 { grid.insert(0, corner) } else { grid.move(0, corner) }
    gap = corner.x - 2047
    radius = (2 * gap * gap).isqrt() + 1
    expect grid.within(at(2047, 2047), radius) == [0]
    expect grid.within(at(2047, 2047), radius - 1).is_empty()
  }
}

// The claims on `insert` take their limit from this constant, so they'd hold of any smaller one.
test "a grid holds as many items as README.md says" { expect max_size == 4_294_967_294 }
