// What the examples in the other files share.
import spatialgrid { Grid, Length, Point }

// No answer depends on the cell size, so an example tries each of these.
pub const cell_sizes = [1, 7, 10, 1_000_000]

pub fn at(x: Int, y: Int) -> Point { Point { x, y } }

// Makes a grid of items that are named "a", "b" and so on.
pub fn lettered(cell_size: Length, positions: [Point]) -> Grid<Text> {
  var grid = Grid<Text>.new(cell_size)
  for i, position in positions { grid.insert("abcdef"[i..i + 1], position) }
  grid
}

// Makes a world that wraps both ways, with four birds. The wren and the lark are near its edges.
pub fn wrapping_sky(cell_size: Length) -> Grid<Text> {
  var grid = Grid<Text>.new(cell_size, wrap_x: 100, wrap_y: 30)
  grid.insert("wren", at(98, 24))
  grid.insert("robin", at(10, 20))
  grid.insert("lark", at(1, 2))
  grid.insert("owl", at(51, 20))
  grid
}
