// Examples of `within` and `each_within`.
import spatialgrid { Grid, Length, Point }
import ./helpers { at, chain_and_loner }

test "the boundary is included, and the corners of the square aren't" {
  var grid = Grid<Text>.new(cell_size: each(1, 2, 5, 7, 1000))
  grid.insert("on the circle", at(3, -4))
  grid.insert("on an axis", at(-5, 0))
  grid.insert("just outside", at(5, 1))
  grid.insert("in a corner", at(4, 4))
  expect grid.within(at(0, 0), 5).sorted() == ["on an axis", "on the circle"]
}

test "a radius of zero finds what's on the spot, and a negative one finds nothing" {
  var grid = Grid<Int>.new(cell_size: 10)
  grid.insert(1, at(2, 2))
  grid.insert(2, at(2, 2))
  grid.insert(3, at(2, 3))
  expect grid.within(at(2, 2), 0).sorted() == [1, 2]
  expect grid.within(at(2, 2), each(-1, Int.min_value())).is_empty()
}

test "a query reaches across a narrow last cell" {
  // The cells start at 0, 33, 66 and 99, so these two points are two cells apart.
  var grid = Grid<Text>.new(cell_size: 33, wrap_x: 100)
  grid.insert("wren", at(98, 0))
  expect grid.within(at(0, 0), 2) == ["wren"] and grid.within(at(0, 0), 1).is_empty()
}

test "a query reaches across a corner only if both axes wrap" {
  wrap_x: Length? = each(none, some(100))
  wrap_y: Length? = each(none, some(50))
  var grid = Grid<Text>.new(7, wrap_x, wrap_y)
  grid.insert("wren", at(98, 48))
  expect grid.within(at(1, 2), 5).size == Int(wrap_x is not none and wrap_y is not none)
}

test "a radius larger than the world finds each item once" {
  var grid = Grid<Int>.new(cell_size: each(1, 3, 10, 11), wrap_x: 10, wrap_y: 10)
  for key in 0..4 { grid.insert(key, at(key * 3, 9 - key)) }
  expect grid.within(at(5, 5), each(8, 25, Int.max_value())).sorted() == [0, 1, 2, 3]
}

test "a huge query doesn't visit the empty cells" {
  var grid = Grid<Text>.new(cell_size: 1, wrap_x: each(none, some(Int.max_value())))
  grid.insert("near", at(0, 0))
  grid.insert("far", at(3 << 50, 4 << 50))
  expect grid.within(at(0, 0), (5 << 50) - 1) == ["near"]
  expect grid.within(at(0, 0), each(5 << 50, Int.max_value())).sorted() == ["far", "near"]
}

test "a huge query doesn't visit the empty tiles, even with more than a few items" {
  var grid = Grid<Int>.new(cell_size: 1, wrap_x: each(none, some(Int.max_value())))
  for key in 0..20 { grid.insert(key, at(key << 50, key << 50)) }
  expect grid.within(at(0, 0), each(1 << 60, Int.max_value())).size == 20
}

test "distances are exact at the ends of Int" {
  low = Int.min_value()
  high = Int.max_value()
  var grid = Grid<Text>.new(cell_size: each(1, 3, high))
  grid.insert("east", at(high, 0))
  grid.insert("nearly east", at(high, 1))
  grid.insert("west", at(low, 0))
  grid.insert("corner", at(high, high))
  expect grid.within(at(0, 0), high) == ["east"]
  expect grid.within(at(-1, 0), high) == ["west"]
  expect grid.within(at(low, low), high).is_empty()
}

test "each_within says which way a neighbour is, even across an edge" {
  var grid = Grid<Text>.new(cell_size: 10, wrap_x: 100), seen = List<(Text, Point)>()
  grid.insert("wren", at(98, 24))
  grid.each_within(at(1, 20), 5, (key, offset) => seen.push((key, offset)))
  expect seen == [("wren", at(-3, 4))]
}

data TooClose {}

test "each_within stops at the first visit that fails" {
  var grid = Grid<Int>.new(cell_size: 10), visits = 0
  for key in 0..3 { grid.insert(key, at(0, 0)) }
  expect grid.each_within(at(0, 0), 1, (_, _) => {
    visits += 1
    fail TooClose {}
  }) fails TooClose {}

  expect visits == 1
}

// The radii take the fast path, the general one, and the one that measures every item.
test "a query finds all of a crowd that's too large for one batch, and can stop partway" {
  var grid = Grid<Int>.new(cell_size: 100), seen = List<(Int, Point)>(), visits = 0
  crowd = List.filled_by(400, key => (key, at(key % 20 - 10, key / 20 - 10)))
  for (key, position) in crowd { grid.insert(key, position) }
  radius = each(100, 101, 1 << 20)
  grid.each_within(at(0, 0), radius, (key, offset) => seen.push((key, offset)))
  expect seen.sorted_by(item => item.0) == crowd

  expect grid.each_within(at(0, 0), radius, (_, _) => {
    visits += 1
    if visits == 200 { fail TooClose {} }
  }) fails TooClose {}

  expect visits == 200
}

test "rounding the positions in large cells loses nothing on a circle's edge" {
  // Spots are rounded down to multiples of 2^11 here, which makes this step look its longest.
  var grid = Grid<Int>.new(cell_size: 1_000_000)
  for key in 1..=20 { grid.insert(key, at(-900_000, key)) }
  for step in 1..=40 {
    corner = at(step << 11, step << 11)
    if step == 1 { grid.insert(0, corner) } else { grid.move(0, corner) }
    gap = corner.x - 2047
    radius = (2 * gap * gap).isqrt() + 1
    expect grid.within(at(2047, 2047), radius) == [0]
    expect grid.within(at(2047, 2047), radius - 1).is_empty()
  }
}

test "a visit may query the same grid" {
  grid = chain_and_loner()
  var outer_keys = List<Text>(), seen = List<Text>()
  grid.each_within(at(0, 0), 5, (outer, center) => {
    outer_keys.push(outer)
    grid.each_within(center, 5, (inner, offset) => {
      seen.push("{outer} sees {inner} at ({offset.x}, {offset.y})")
    })
  })

  expect outer_keys.sorted() == ["a", "b"]
  expect seen.sorted() == [
    "a sees a at (0, 0)",
    "a sees b at (3, 4)",
    "b sees a at (-3, -4)",
    "b sees b at (0, 0)",
    "b sees c at (3, 4)",
  ]
}
