import ./spatialgrid { Length }

data Item { name: u8, x: i8, y: i8 }

fn Item.point(self) -> Point { Point { x: @x, y: @y } }

test "the laws hold in any small grid" (
  cell_size: Length,
  wrap_x: Length?,
  wrap_y: Length?,
  items: List<Item>,
  center: Point,
  radius: u8,
) {
  var grid = Grid<Text>.new(cell_size, wrap_x, wrap_y), previous = ""
  for item in items.first_items(12) {
    key = "{item.name % 8}"
    if grid.has(key) {
      var moved = copy grid, reinserted = copy grid
      moved.move(key, item.point())
      reinserted.remove(key)
      reinserted.insert(key, item.point())
      expect moved.size() == reinserted.size()
      for name in 0..8 {
        expect moved.position("{name}") == reinserted.position("{name}")
      }

      expect moved.within(center, radius).sorted() == reinserted.within(center, radius).sorted()
    }

    expect an_item_is_found_where_it_was_put(edit grid, key, item.point(), radius)
    corner = Point { x: Int(item.x) - radius, y: item.y }
    expect an_aisle_with_a_robot_is_not_clear(edit grid, key, item.point(), corner, radius, 0)
    expect nearness_is_mutual(grid, key, previous, radius)
    expect a_search_finds_someone_else(grid, key, previous, item.point(), radius)
    expect visits(grid, item.point(), radius).keys == grid.within(item.point(), radius)
    previous = key
  }
}
