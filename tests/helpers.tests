// What the examples in the other files share.
import spatialgrid { Grid, Length, Point }

// No answer depends on the cell size, so an example tries each of these.
pub const cell_sizes = [1, 7, 10, 1_000_000]

pub fn at(x: Int, y: Int) -> Point { Point { x, y } }

// Makes a grid of items that are named "a", "b" and so on.
pub fn lettered(cell_size: Length, positions: [Point], wrap_x: Length? = none) -> Grid<Text> {
  var grid = Grid<Text>.new(cell_size, wrap_x)
  for i, position in positions { grid.insert("abcdef"[i..i + 1], position) }
  grid
}

// Makes a world that wraps both ways, with four birds. The wren and the lark are near its edges.
pub fn wrapping_sky(cell_size: Length) -> Grid<Text> {
  var grid = Grid<Text>.new(cell_size, wrap_x: 100, wrap_y: 30)
  grid.insert("wren", at(98, 24))
  grid.insert("robin", at(10, 20))
  grid.insert("lark", at(1, 2))
  grid.insert("owl", at(51, 20))
  grid
}

// Makes a world whose x wraps at 100. "a", "b" and "c" are a chain across its edge, with links of
// 5, and "d" is halfway round.
pub fn chain_and_loner() -> Grid<Text> {
  lettered(10, [at(98, 0), at(1, 4), at(4, 8), at(50, 0)], wrap_x: 100)
}
