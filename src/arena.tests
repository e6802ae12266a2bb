import ./plane { Point }
import ./tile { Address }

fn empty_tiles(count: Size) -> List<Tile> {
  List.filled_by(count, column => Tile { address: Address { column, row: 0 } })
}

// Whether the tiles' runs are inside the arena, and apart.
fn Arena.fits(self, tiles: [Tile]) -> Bool {
  var end: Size = 0
  for tile in tiles.sorted_by(tile => (tile.start, tile.room)) {
    if tile.start < end or tile.size > tile.room { return false }
    end = tile.start + tile.room
  }

  end <= @size() and @ids.size == @spots.size
}

fn Arena.add(edit self, edit tiles: [Tile], index: Size, id: Id, spot: Spot) {
  position = Point { x: 0, y: 0 }
  @push(edit tiles, index, id, spot, proof_only(Member { id, spot, quarter: 0, position }))
}

type Call = push(u8) | remove(u8, u8) | pack

test "each tile keeps its items in order, as runs are moved and packed" (calls: List<Call>) {
  var arena = Arena.new(), tiles = empty_tiles(3)
  var expected = List.filled(3, List<Int>())
  for id, call in calls {
    match call {
      :push(n) => {
        arena.add(edit tiles, n % 3, Id(id), Spot(id))
        expected[n % 3].push(id)
      }
      :remove(n, choice) => if tiles[n % 3].size > 0 {
        slot = u32(choice) % tiles[n % 3].size
        expect arena.swap_remove(edit tiles, n % 3, slot) == expected[n % 3].swap_remove(slot)
      }
      :pack => arena.pack(edit tiles)
    }

    expect arena.fits(tiles)
    for n, tile in tiles {
      expect tile.size == expected[n].size
      for slot, item in expected[n] {
        entry = tile.start + slot
        expect arena.ids[entry] == item and arena.spots[entry] == item
      }
    }
  }
}

test "the entries that packing visits come to a few for each item, even in one crowded tile" {
  var arena = Arena.new(), tiles = empty_tiles(1), visited = 0
  for id in 0..5000 {
    arena.add(edit tiles, 0, Id(id), 0)
    if arena.is_wasteful(id + 1, 1) {
      visited += arena.size()
      arena.pack(edit tiles)
      expect not arena.is_wasteful(id + 1, 1)
    }
  }

  expect visited <= 25 * 5000
}

test "renumbering goes through the runs in order, and skips their gaps" {
  var arena = Arena.new(), tiles = empty_tiles(2)
  for id, n in [0, 1, 0, 0] { arena.add(edit tiles, n, Id(id), 0) }
  order = in_arena_order(tiles)
  before: ProofOnly<Arena> = proof_only(arena)
  count = arena.gather_ids(tiles, order)
  expect arena.ids[..count] == [1, 0, 2, 3]
  arena.deal_ids(edit tiles, order, before)
  expect arena.ids[tiles[1].start] == 0 and arena.ids[tiles[0].start..][..3] == [1, 2, 3]
}
