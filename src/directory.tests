test "the tiles of a compact world don't collide" (width: u8, height: u8, left: i32, top: i32) {
  var tiles: List<Tile> = [Tile { address: Address { column: 0, row: 0 } }]
  for row in 0..=height % 20 {
    for column in 0..=width % 20 {
      tiles.push(Tile { address: Address { column: left + column, row: top + row }, size: 1 })
    }
  }

  expect Directory.of(tiles).collided.is_empty()
}

test "a small table among many vacant tiles isn't rebuilt after just a few collisions" {
  var tiles = List.filled(3200, Tile { address: Address { column: 0, row: 0 } })
  tiles[1].size = 1
  var directory = Directory.of(tiles)
  for index in 2..50 {
    tiles[index] = Tile { address: Address { column: index << 20, row: 0 }, size: 1 }
    directory.add(tiles, TileIndex(index))
  }

  expect directory.collided.size == 49 and not directory.is_worn(tiles.size)
}
