import ./axis { Axis }

test "looking tiles up and scanning for them find the same ones" (
  filled: List<(u8, u8)>,
  x: u8,
  y: u8,
) {
  var tiles = Tiles.new()
  for id, (column, row) in filled {
    index = tiles.find_or_add(Address { column: column % 5, row: row % 5 })
    _ = tiles.all[index].push(u32(id), 0)
  }

  for radius in 0..4 {
    columns = Axis { cell_size: 1, period: 5 }.span(x % 5, radius)
    rows = Axis { cell_size: 1, period: none }.span(y % 5, radius)
    expect tiles.find_by_lookup(columns, rows).sorted() == tiles.find_by_scan(columns, rows)
  }
}
