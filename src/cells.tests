import ./axis { Axis }

test "looking cells up and scanning for them find the same ones" (
  filled: List<(u8, u8)>,
  x: u8,
  y: u8,
) {
  var cells = Cells<Int>.new()
  for key, (column, row) in filled {
    cell = Cell { column: column % 5, row: row % 5 }
    _ = cells.add(cell, Item { key, position: Point { x: cell.column, y: cell.row } })
  }

  for radius in 0..4 {
    columns = Axis { cell_size: 1, period: 5 }.span(x % 5, radius)
    rows = Axis { cell_size: 1, period: none }.span(y % 5, radius)
    expect cells.find_by_lookup(columns, rows).sorted() == cells.find_by_scan(columns, rows)
  }
}
