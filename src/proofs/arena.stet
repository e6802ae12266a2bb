// Why renumbering the arena's items loses none of them.

part of arena

pub proof fn member_was_gathered(ids: [Id], tiles: [Tile], order: [u32], index: Int, slot: Int) {
  require is_arena_order(order, tiles), has_gathered(ids, tiles, order, order.size)
  require 0 <= index < tiles.size, 0 <= slot < tiles[index].members.size
  claim ids.has(tiles[index].members[slot].id)
}

// Each item's new id is where its old one was gathered.
pub proof fn ids_lead_back(tiles: [Tile], before: [Tile], order: [u32], old_ids: [Id]) {
  require is_arena_order(order, before), has_gathered(old_ids, before, order, order.size)
  require tiles.size == before.size, old_ids.size <= u32.max_value()
  require every k, index in order {
    tiles[index] == renumbered(before[index], items_before(before, order, k))
  }

  claim every index, tile in tiles {
    are_alike(tile, before[index])
      and tile.start == before[index].start
      and every slot, member in tile.members {
        old_ids.get(member.id) == before[index].members[slot].id
      }
  }
}
