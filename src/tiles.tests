import ./axis { Axis }

test "looking tiles up and scanning for them find the same ones" (
  filled: List<(u8, u8)>,
  x: u8,
  y: u8,
) {
  var tiles = Tiles.new()
  for (column, row) in filled {
    index = tiles.find_or_add(Address { column: column % 5, row: row % 5 })
    tiles.all[index].size += 1
  }

  for radius in 0..4 {
    columns = Axis { cell_size: 1, period: 5 }.cells_near(x % 5, radius)
    rows = Axis { cell_size: 1, period: none }.cells_near(y % 5, radius)
    expect tiles.find_by_lookup(columns, rows).sorted() == tiles.find_by_scan(columns, rows)
  }
}

fn Tiles.occupy(edit self, address: Address) -> TileIndex {
  index = @find_or_add(address)
  @all[index].start = index
  @all[index].size = 1
  @note_change(index)
  index
}

test "tiles are found as they come and go, even if a whole row wants one slot" (
  toggled: List<(u8, Bool)>,
) {
  spacing = each(1, 1 << 20, 1 << 40)
  var tiles = Tiles.new(), expected = Map<Address, TileIndex>()
  for (column, is_low) in toggled {
    address = Address { column: Int(column % 16) * spacing, row: -Int(is_low) }
    expect tiles.at(address) == (expected.get(address) else no_tile)
    if expected.swap_remove(address) is some(index) {
      tiles.all[index].size = 0
      tiles.note_change(index)
    } else {
      expected[address] = tiles.occupy(address)
    }

    for other, index in expected { expect tiles.at(other) == index }
    for near in 0..16 {
      for row in -1..=1 {
        (start, size) = tiles.run_at(near, row)
        wanted = expected.get(Address { column: near, row })
        expect if wanted is some(index) { (start, size) == (Size(index), 1) } else { size == 0 }
      }
    }
  }
}
