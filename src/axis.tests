const line = Axis { cell_size: 10, period: none }
const ring = Axis { cell_size: 30, period: 100 }

test "only an axis with a period wraps" {
  expect line.wrap(-1) == -1 and line.wrap(100) == 100
  expect ring.wrap(-1) == 99 and ring.wrap(100) == 0 and ring.wrap(1234) == 34
  expect ring.wrap(Int.min_value()) == 92
}

test "the cells on either side of zero are as wide as the others" {
  expect [-11, -10, -1, 0, 9, 10].map(x => line.cell_of(x)) == [-2, -1, -1, 0, 0, 1]
}

test "an offset takes the shortest way round" {
  expect ring.offset(10, 30) == 20
  expect ring.offset(95, 5) == 10 and ring.offset(5, 95) == -10
  expect line.offset(95, 5) == -90
}

test "halfway round, an offset doesn't cross the edge" {
  expect ring.offset(10, 60) == 50 and ring.offset(60, 10) == -50
}

test "a step ahead crosses the edge if it has to, and never goes back" {
  expect ring.step_ahead(10, 90, 80) == 80 and ring.step_ahead(10, 90, 79) is none
  expect ring.step_ahead(95, 5, 10) == 10 and ring.step_ahead(95, 5, 9) is none
  expect ring.step_ahead(5, 5, each(0, 100, 1000)) == 0
  expect line.step_ahead(95, 5, 1000) is none
  expect line.step_ahead(Int.min_value(), -1, Int.max_value()) == Int.max_value()
  expect line.step_ahead(Int.min_value(), each(0, Int.max_value()), Int.max_value()) is none
}

test "a gap can span all of Int" {
  expect line.gap(Int.min_value(), Int.max_value()) == 0xffff_ffff_ffff_ffff
}

fn numbers_in(span: Span) -> List<Int> { List.filled_by(Int(span.size()), i => span.nth(i)) }

test "a span has just the cells and tiles that it reaches, once each, in every small world" {
  for period in 1..=12 {
    for cell_size in 1..=period + 1 {
      axis = Axis { cell_size, period }
      for center in 0..period {
        for radius in 0..=period + 1 {
          reached = List.filled_by(2 * radius + 1, i => (center - radius + i).floor_mod(period))
          expected = Set.of(reached.map(x => x / cell_size)).keys().sorted()
          expect numbers_in(axis.cells_near(center, radius)) == expected
          tiles = Set.of(expected.map(cell => cell / 2)).keys()
          expect numbers_in(axis.cells_near(center, radius).in_tiles()) == tiles
        }
      }
    }
  }
}

test "a span ahead has just the cells that it reaches, once each, in every small world" {
  for period in 1..=12 {
    for cell_size in 1..=period + 1 {
      axis = Axis { cell_size, period }
      for start in 0..period {
        for length in 0..=2 * period {
          reached = List.filled_by(length + 1, i => (start + i) % period / cell_size)
          expect numbers_in(axis.cells_ahead(start, length)) == Set.of(reached).keys().sorted()
        }
      }
    }
  }
}

test "a span stops at the ends of Int" {
  axis = Axis { cell_size: 1, period: none }
  expect numbers_in(axis.cells_near(Int.max_value(), 1)) == [Int.max_value() - 1, Int.max_value()]
  expect numbers_in(axis.cells_near(Int.min_value(), 1)) == [Int.min_value(), Int.min_value() + 1]
  expect numbers_in(axis.cells_ahead(Int.max_value() - 1, 5))
    == [Int.max_value() - 1, Int.max_value()]
}

test "no coordinate of a tile is nearer than its nearest, in every small world" {
  for period in 1..=12 {
    for cell_size in 1..=period + 1 {
      axis = Axis { cell_size, period }
      for center in 0..period {
        for other in 0..period {
          tile = other / (2 * cell_size)
          nearest = axis.nearest_in_tile(center, tile)
          expect 0 <= nearest < period and nearest / (2 * cell_size) == tile
          expect axis.gap(center, nearest) <= axis.gap(center, other)
        }
      }
    }
  }
}

test "a tile's nearest coordinate is an Int, even if the tile goes past the end of Int" {
  expect [-1, 0, 1].map(tile => line.nearest_in_tile(5, tile)) == [-1, 5, 20]
  expect line.nearest_in_tile(0, Int.min_value().floor_div(20)) == Int.min_value() + 7
  expect line.nearest_in_tile(0, Int.max_value() / 20) == Int.max_value() - 7
}

test "a center is only measured from a tile that it reaches by a short, direct way" {
  expect line.short_way_from(2, 5) == -35 and line.short_way_from(-1, 5) == 25
  expect line.short_way_from(0, each((1 << 30) + 1, Int.min_value())) is none

  long_ring = Axis { cell_size: 5, period: 100 }
  expect long_ring.short_way_from(4, 5) == -35
  expect long_ring.short_way_from(each(5, 9), 5) is none
}
