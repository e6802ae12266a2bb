import /tests/helpers { at }

test "a flock that drops one bird in each cell leaves little spare room, and loses nobody" {
  var grid = Grid<Int>.new(cell_size: 1)
  for key in 0..200 { grid.insert(key, at(0, 0)) }
  for stop in 1..200 {
    for key in stop..200 { grid.move(key, at(stop, 0)) }
  }

  expect grid.occupied_cells() == 200
  expect grid.points.arena.size() <= 3 * 200
  for key in 0..200 {
    expect grid.within(at(key, 0), 0) == [key] and grid.remove(key) == at(key, 0)
  }

  expect grid.roster.high_water.peak <= 8 and grid.points.tiles.all.size <= 1 + 8
  expect grid.points.arena.size() <= 40 and grid.points.arena.high_water.peak <= 4 * 40
}
