// Keeps each occupied cell's items side by side, so that a query reads them in one sweep.

import ./axis { Span }
import ./distinct { is_distinct }
import ./high_water { HighWater }
import ./plane { Cell, Point }

pub data Item<K: Key + Owned + Copy> { key: K, position: Point }

// An item's slot is its index in `items`.
pub type Bucket<K: Key + Owned + Copy> {
  pub readonly items: List<Item<K>>,
  pub readonly high_water: HighWater,
}

pub type Cells<K: Key + Owned + Copy> {
  pub readonly occupied: Map<Cell, Bucket<K>>,
  pub readonly high_water: HighWater,
}
  // Only occupied cells are stored.
  claim every _, bucket in @occupied { not bucket.items.is_empty() }

// The item in a cell's slot, if there is one.
pub spec fn Cells.item_at(self, cell: Cell, slot: Int) -> Item<K>? {
  bucket = try @occupied.get(cell)
  bucket.items.get(slot)
}

// Whether a list has the position of each occupied cell that's in both spans, and has none twice.
pub spec fn Cells.lists_once(self, found: [Size], columns: Span, rows: Span) -> Bool {
  (every index in found { index < @occupied.size })
    and is_distinct(found)
    and every index in 0..@occupied.size {
      cell = @occupied.key_at(index)
      if columns.has(cell.column) and rows.has(cell.row) { found.has(index) }
    }
}

pub fn Cells.new() -> Cells<K> { Cells { occupied: Map(), high_water: HighWater() } }

// Adds an item to a cell, and returns its slot.
pub fn Cells.add(edit self, cell: Cell, take item: Item<K>) -> Size {
  claim (old self).item_at(cell, result) is none and @item_at(cell, result) == old item
  claim every other: Cell {
    every slot: Int {
      (other == cell and slot == result) or @item_at(other, slot) == (old self).item_at(other, slot)
    }
  }

  edit bucket = @occupied.get_or_insert(cell, Bucket { items: [], high_water: HighWater() })
  bucket.items.push(item)
  bucket.items.size - 1
}

// Removes the item in a slot. The cell's last item fills the gap, and if one did, this returns its
// key.
pub fn Cells.remove(edit self, cell: Cell, slot: Size) -> K? {
  edit bucket = @occupied[cell]
  bucket.items.swap_remove(slot)
  if bucket.items.is_empty() {
    @occupied.swap_remove(cell)
    if @high_water.note_removal(@occupied.size) { @occupied.shrink_to_fit() }
    return none
  }

  // Otherwise a flock would leave room for all of itself in each cell where one bird stayed behind.
  if bucket.high_water.note_removal(bucket.items.size) { bucket.items.shrink_to_fit() }
  bucket.items.get(slot)?.key
}

// Records that an item has moved without leaving its cell.
pub fn Cells.set_position(edit self, cell: Cell, slot: Size, position: Point) {
  @occupied[cell].items[slot].position = position
}

// Returns the occupied cells that are in both spans, as positions in `occupied`. It goes through
// the spans' cells or the occupied ones, whichever are fewer, so a huge span costs no more than a
// look at each occupied cell.
pub fn Cells.find(self, columns: Span, rows: Span) -> List<Size> {
  claim @lists_once(result, columns, rows)

  if columns.size().checked_mul(rows.size()) is some(area) and area <= @occupied.size {
    @find_by_lookup(columns, rows)
  } else {
    @find_by_scan(columns, rows)
  }
}

fn Cells.find_by_lookup(self, columns: Span, rows: Span) -> List<Size> {
  claim @lists_once(result, columns, rows)

  var found = List<Size>()
  for down in 0..Int(rows.size()) {
    for across in 0..Int(columns.size()) {
      invariant @has_found_before(found, columns, rows, down, across)

      cell = Cell { column: columns.cell_at(across), row: rows.cell_at(down) }
      if @occupied.position(cell) is some(index) { found.push(index) }
    }
  }

  found
}

// What `find_by_lookup` has found when it comes to a row and a column of its spans.
spec fn Cells.has_found_before(
  self,
  found: [Size],
  columns: Span,
  rows: Span,
  down: Int,
  across: Int,
) -> Bool {
  (every index in found { index < @occupied.size })
    and is_distinct(found)
    and every index in 0..@occupied.size {
      cell = @occupied.key_at(index)
      row = rows.index_of(cell.row)
      is_done = row < down or (row == down and columns.index_of(cell.column) < across)
      found.has(index) == (columns.has(cell.column) and rows.has(cell.row) and is_done)
    }
}

fn Cells.find_by_scan(self, columns: Span, rows: Span) -> List<Size> {
  claim @lists_once(result, columns, rows)

  var found = List<Size>()
  for index in 0..@occupied.size {
    // The positions only rise, so none is listed twice.
    invariant every earlier in found { earlier < index }

    cell = @occupied.key_at(index)
    if columns.has(cell.column) and rows.has(cell.row) { found.push(index) }
  }

  found
}
