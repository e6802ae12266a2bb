// Why the tiles' counts add up to the number of cells that hold an item.

import ../axis
import ../directory { have_own_addresses }
import ../layout
import ../plane { Cell, Plane }
import ../points { Points }
import ../tile { Quarter, Tile }
import ./counting { cells_in_use, cells_used_by, is_consistent }
import ./distinct { is_distinct }
import ./indexing

// The cells that some tiles have counted an item in.
pub spec fn cells_counted(tiles: [Tile]) -> [Cell] {
  tiles.flat_map(tile => cells_counted_by(tile))
}

spec fn cells_counted_by(tile: Tile) -> [Cell] {
  counted(tile, 0) + counted(tile, 1) + counted(tile, 2) + counted(tile, 3)
}

spec fn counted(tile: Tile, quarter: Quarter) -> [Cell] {
  column = Int.of(2 * tile.address.column + quarter % 2) else return []
  row = Int.of(2 * tile.address.row + quarter / 2) else return []
  if tile.cell_counts[quarter] > 0 { [Cell { column, row }] } else { [] }
}

spec fn has_item_in(tile: Tile, plane: Plane, cell: Cell) -> Bool {
  any member in tile.members { plane.cell_of(member.position) == cell }
}

proof fn one_tile_is_counted(tile: Tile, plane: Plane, shift: Int) {
  require is_consistent(tile, plane, shift)

  spec cells = cells_counted_by(tile)
  claim cells.size == cells_used_by(tile) and is_distinct(cells)
  claim every cell: Cell { cells.has(cell) == has_item_in(tile, plane, cell) }
  claim every cell in cells { tile.size > 0 and layout.address_of(cell) == tile.address }

  prove every member in tile.members {
    cell = plane.cell_of(member.position)
    cell.column == 2 * tile.address.column + member.quarter % 2
      and cell.row == 2 * tile.address.row + member.quarter / 2
  } by {
    axis.tiles_are_pairs_of_cells(plane.x, member.position.x)
  }

  prove every quarter in 0..4 {
    (tile.cell_counts[quarter] > 0) == any member in tile.members { member.quarter == quarter }
  }
}

proof fn tiles_are_counted(tiles: [Tile], plane: Plane, shift: Int) {
  require counting.are_consistent(tiles, plane, shift), have_own_addresses(tiles)

  spec cells = cells_counted(tiles)
  claim cells.size == cells_in_use(tiles) and is_distinct(cells)
  claim every cell: Cell {
    cells.has(cell) == any tile in tiles { has_item_in(tile, plane, cell) }
  }

  claim every cell in cells {
    any tile in tiles { tile.size > 0 and layout.address_of(cell) == tile.address }
  }

  if tiles.last() is some(last) {
    earlier = tiles[..tiles.size - 1]
    tiles_are_counted(earlier, plane, shift)
    one_tile_is_counted(last, plane, shift)
    prove cells == cells_counted(earlier) + cells_counted_by(last)
  }
}

pub proof fn cells_are_counted<K: Key + Owned + Copy>(points: Points<K>) {
  require points.is_valid()

  spec tiles = points.tiles.all
  spec cells = cells_counted(tiles)
  claim points.occupied_cells == cells.size and is_distinct(cells)
  claim every _, position in points.items.model { cells.has(points.plane.cell_of(position)) }
  claim every cell in cells {
    any key in points.items.keys {
      points.items.model.get(key) is some(position) and points.plane.cell_of(position) == cell
    }
  }

  tiles_are_counted(tiles, points.plane, points.shift)
  prove every key, position in points.items.model { cells.has(points.plane.cell_of(position)) } by {
    points.has_member(key)
  }

  unfold indexing.is_indexed(tiles, points.items.keys, points.items.model, points.homes)
}
