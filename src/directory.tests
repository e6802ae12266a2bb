test "the tiles of a compact world don't collide" (width: u8, height: u8, left: i32, top: i32) {
  var tiles: List<Tile> = [Tile { address: Address { column: 0, row: 0 } }]
  for row in 0..=height % 20 {
    for column in 0..=width % 20 {
      tiles.push(Tile { address: Address { column: left + column, row: top + row }, size: 1 })
    }
  }

  expect Directory.of(tiles).collided.is_empty()
}
