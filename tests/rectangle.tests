// Examples of `within_rectangle`.
import spatialgrid { Grid, Point }
import ./helpers { at, cell_sizes, lettered, wrapping_sky }

// Lists what's in a rectangle by key, as in "a (0, 0), b (30, 20)".
fn listed(grid: Grid<Text>, corner: Point, width: Int, height: Int) -> Text {
  grid.within_rectangle(corner, width, height)
    .map(item => "{item.key} ({item.offset.x}, {item.offset.y})")
    .sorted()
    .join(", ")
}

const scattered = [at(0, 0), at(30, 20), at(15, 5), at(31, 10), at(10, -1), at(-7, -3)]

test "a rectangle has the items inside it and on its edges" {
  grid = lettered(each(cell_sizes), scattered)
  expect listed(grid, at(0, 0), 30, 20) == "a (0, 0), b (30, 20), c (15, 5)"
  expect listed(grid, at(-7, -3), 17, 3) == "a (7, 3), e (17, 2), f (0, 0)"
  expect listed(grid, at(40, 40), 5, 5) == ""
}

test "an empty grid has nothing in any rectangle" {
  grid = lettered(each(cell_sizes), [])
  expect listed(grid, at(0, 0), 30, 20) == ""
  expect listed(grid, at(-7, -3), 17, 3) == ""
  expect listed(grid, at(40, 40), 5, 5) == ""
}

test "a side of zero makes a line or a point, and a negative one finds nothing" {
  grid = lettered(each(cell_sizes), scattered)
  expect listed(grid, at(15, -50), 0, 100) == "c (0, 55)"
  expect listed(grid, at(30, 20), 0, 0) == "b (0, 0)"
  expect listed(grid, at(30, 20), -1, 5) == ""
  expect listed(grid, at(0, 0), 30, -1) == ""
}

test "a rectangle sees moves and removals" {
  var grid = lettered(each(cell_sizes), scattered)
  grid.move("a", at(30, 20))
  grid.move("d", at(29, 10))
  grid.remove("c")
  expect listed(grid, at(0, 0), 30, 20) == "a (30, 20), b (30, 20), d (29, 10)"
}

test "a rectangle carries on across the edge of the world" {
  grid = wrapping_sky(each(cell_sizes))
  expect listed(grid, at(95, 20), 15, 5) == "robin (15, 0), wren (3, 4)"
  expect listed(grid, at(-5, -10), 15, 12) == "lark (6, 12), robin (15, 0), wren (3, 4)"
  expect listed(grid, at(0, 15), 60, 6) == "owl (51, 5), robin (10, 5)"
}

test "a rectangle that goes round the world has each item once, with its lowest offset" {
  grid = wrapping_sky(each(cell_sizes))
  expect listed(grid, at(10, 20), each(100, 250, Int.max_value()), each(30, Int.max_value()))
    == "lark (91, 12), owl (41, 0), robin (0, 0), wren (88, 4)"
  expect listed(grid, at(11, 20), each(99, 250), 0) == "owl (40, 0), robin (99, 0)"
}

test "a rectangle that covers an item on two laps gives only the first" {
  var grid = Grid<Text>.new(each(cell_sizes), wrap_x: 100)
  grid.insert("wren", at(5, 0))
  expect listed(grid, at(0, 0), 120, 10) == "wren (5, 0)"
}

test "a rectangle is exact far from zero" {
  n = 4_000_000_000_000_000_000
  grid = lettered(each(cell_sizes), [at(n, 1), at(n + 3, 0), at(n + 4, 0), at(-n, 0)])
  expect listed(grid, at(n, 0), 3, 1) == "a (0, 1), b (3, 0)"
}

test "a rectangle may start at one end of Int, or reach past the other" {
  (low, high) = (Int.min_value(), Int.max_value())
  grid = lettered(each(cell_sizes), [at(low, low), at(-1, -1), at(0, 0), at(high, high)])
  expect listed(grid, at(low, low), high, high) == "a (0, 0), b ({high}, {high})"
  expect listed(grid, at(high - 1, high), high, high) == "d (1, 0)"
}
