fn tile_of(count: u32) -> Tile {
  var tile = Tile.new(Address { column: 0, row: 0 })
  for id in 0..count { _ = tile.push(u32(id), spot_at(id, 2 * id)) }
  tile
}

test "the last item fills a gap, and leaves an unused lane" {
  var tile = tile_of(10)
  expect tile.swap_remove(3) == 9
  expect tile.size == 9 and tile.id(3) == 9 and tile.spot(3) == spot_at(9, 18)
  expect tile.spot(9) == nowhere
  expect tile.swap_remove(8) == 8 and tile.spot(8) == nowhere
}

test "a tile that drains keeps room for at most three times its items" {
  var tile = tile_of(500)
  while tile.size > 0 {
    expect tile.blocks.size == 1 or tile.blocks.size * lanes < 3 * Int(tile.size)
    _ = tile.swap_remove(0)
  }
}

test "a tile that hovers at one size keeps its room" {
  var tile = tile_of(u32(each(1..70)))
  _ = tile.push(0, 0)
  room = tile.blocks.size
  for _ in 0..3 {
    _ = tile.swap_remove(0)
    expect tile.blocks.size == room
    _ = tile.push(0, 0)
    expect tile.blocks.size == room
  }
}
