// Examples of `nearest`.
import spatialgrid { Grid, Length, Neighbour, Point }
import ./helpers { at, cell_sizes, chain_and_loner, lettered, wrapping_sky }

const origin = Point { x: 0, y: 0 }

fn keys(found: [Neighbour<Text>]) -> List<Text> { found.map(neighbour => neighbour.key) }
fn offsets(found: [Neighbour<Text>]) -> List<Point> { found.map(neighbour => neighbour.offset) }

const scattered = [origin, at(3, 4), at(-6, 0), at(0, 7), at(100, 100)]

test "the nearest come first, and all come if there are too few" {
  grid = lettered(each(cell_sizes), scattered)
  expect keys(grid.nearest(origin, 3)) == ["a", "b", "c"]
  expect keys(grid.nearest(origin, each(10, Int.max_value()))) == ["a", "b", "c", "d", "e"]
}

test "an item that's turned down takes up no place" {
  grid = lettered(each(cell_sizes), scattered)
  expect keys(grid.nearest(origin, 3, accepts: key => key != "a")) == ["b", "c", "d"]
  expect keys(grid.nearest(origin, 1, 142, key => key == "e")) == ["e"]
  expect grid.nearest(origin, 1, 141, key => key == "e").is_empty()
}

test "the radius includes its boundary, and the test isn't asked about anything outside it" {
  grid = lettered(each(cell_sizes), scattered)
  expect keys(grid.nearest(origin, 10, radius: 6)) == ["a", "b", "c"]

  var asked = List<Text>()
  found = grid.nearest(origin, 10, 6, key => {
    asked.push(key)
    true
  })

  expect keys(found) == ["a", "b", "c"] and asked.sorted() == ["a", "b", "c"]
}

test "no count, a negative radius or an empty grid finds nothing" {
  cell_size: Length = each(cell_sizes)
  grid = lettered(cell_size, scattered)
  expect grid.nearest(origin, each(0, -1, Int.min_value())).is_empty()
  expect grid.nearest(origin, 3, radius: -1).is_empty()
  expect lettered(cell_size, []).nearest(origin, 3).is_empty()
}

test "an item in another cell can be nearer than one in the center's own" {
  grid = lettered(each(cell_sizes), [origin, at(21, 9), at(19, 19)])
  expect grid.nearest(at(9, 9), 1) == [Neighbour<Text> { key: "b", offset: at(12, 0) }]
  two = grid.nearest(at(9, 9), 2)
  expect keys(two) == ["b", "a"] and offsets(two) == [at(12, 0), at(-9, -9)]
}

test "a tie is never split" {
  var grid =
    lettered(each(cell_sizes), [at(1, 0), at(3, 4), at(5, 0), at(5, 0), at(-4, -3), at(0, 6)])
  expect keys(grid.nearest(origin, 1)) == ["a"]
  tied = keys(grid.nearest(origin, each(2, 5)))
  expect tied[0] == "a" and tied[1..].sorted() == ["b", "c", "d", "e"]
  others = grid.nearest(origin, 1, accepts: key => key != "a" and key != "c")
  expect keys(others).sorted() == ["b", "d", "e"]

  grid.move("b", at(4, 4))
  grid.remove("c")
  two = keys(grid.nearest(origin, 2))
  expect two[0] == "a" and two[1..].sorted() == ["d", "e"]
  four = keys(grid.nearest(origin, 4))
  expect four[0] == "a" and four[1..3].sorted() == ["d", "e"] and four[3..] == ["b"]
}

test "the nearest are measured the shortest way round, and come once each" {
  grid = wrapping_sky(each(cell_sizes))
  expect keys(grid.nearest(at(101, -10), 1)) == ["wren"]
  all = grid.nearest(at(101, -10), 1_000_000_000_000)
  expect keys(all) == ["wren", "robin", "lark", "owl"]
  expect offsets(all) == [at(-3, 4), at(9, 0), at(0, 12), at(50, 0)]
}

test "huge distances are compared exactly, out to the largest radius" {
  n = 4_000_000_000_000_000_000
  grid = lettered(each(cell_sizes), [at(n, 1), at(n, 0), at(Int.min_value(), 0)])
  expect keys(grid.nearest(origin, 1)) == ["b"]
  expect keys(grid.nearest(origin, 3)) == ["b", "a"]
  all = grid.nearest(at(-1, 0), 3)
  expect keys(all) == ["b", "a", "c"] and all[2].offset == at(Int.min_value() + 1, 0)
}

test "without a radius, an item that's farther than the largest Int is left out" {
  high = Int.max_value()
  var grid = lettered(each(cell_sizes), [at(high, 1)])
  expect grid.nearest(origin, 1).is_empty()
  grid.move("a", at(high, 0))
  expect grid.nearest(origin, 1) == [Neighbour<Text> { key: "a", offset: at(high, 0) }]
}

test "a search's test may query the same grid" {
  grid = chain_and_loner()
  loners = grid.nearest(origin, 1, accepts: key => {
    grid.position(key) is some(position) and grid.within(position, 5).size == 1
  })

  expect loners == [Neighbour<Text> { key: "d", offset: at(50, 0) }]
}

data Unknown {}

test "a search stops when its test fails" {
  grid = lettered(each(cell_sizes), scattered)
  var asked = 0
  expect grid.nearest(origin, 5, accepts: _ => {
    asked += 1
    if asked == 2 { fail Unknown {} }
    true
  }) fails Unknown {}

  expect asked == 2
}

// Has an item at the corner of each of 100 by 100 cells. Its key is its column and its row.
fn lattice() -> Grid<(Int, Int)> {
  var grid = Grid<(Int, Int)>.new(cell_size: 1000)
  for i in 0..100 {
    for j in 0..100 { grid.insert((i, j), at(1000 * i, 1000 * j)) }
  }

  grid
}

test "in a lattice, the neighbours come four at a time" {
  grid = lattice()
  sides = [(49, 50), (50, 49), (50, 51), (51, 50)]
  five = grid.nearest(at(50_000, 50_000), 5).map(neighbour => neighbour.key)
  expect five[0] == (50, 50) and five[1..].sorted() == sides
  six = grid.nearest(at(50_000, 50_000), 6).map(neighbour => neighbour.key)
  expect six[0] == (50, 50) and six[1..5].sorted() == sides
  expect six[5..].sorted() == [(49, 49), (49, 51), (51, 49), (51, 51)]
}

test "a straggler finds the edge of a lattice, or asks once about every item" {
  grid = lattice()
  straggler = at(-5_000_000_000 * each(1, 1_000_000), 50_000)
  expect grid.nearest(straggler, 1).map(neighbour => neighbour.key) == [(0, 50)]

  var asked = List<(Int, Int)>()
  found = grid.nearest(straggler, 1, accepts: key => {
    asked.push(key)
    false
  })

  expect found.is_empty() and asked.size == 10_000 and Set.of(asked).size == 10_000
}
