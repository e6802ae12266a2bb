// Where a key's member is, and why a move inside a tile keeps the grid valid.

part of points

// Each key that has a home is where the model says, in a tile that has counted it.
pub proof fn Points.has_member(self, key: K) {
  require @is_sound(), @homes.has(key)

  spec home = @homes[key]
  claim has_place(@tiles.all, home) and @items.keys.get(member_at(@tiles.all, home).id) == key
  claim @items.model.get(key) == member_at(@tiles.all, home).position
  claim belongs(member_at(@tiles.all, home), @plane, @shift, @tiles.all[home.tile].address)
  claim @tiles.all[home.tile].cell_counts[member_at(@tiles.all, home).quarter] > 0

  // A key's home has that key's member.
  indexing.key_has_member(@tiles.all, @items.keys, @items.model, @homes, key)
}

proof fn signs_of(a: Int, b: Int) {
  require Int.min_value() <= a <= Int.max_value(), Int.min_value() <= b <= Int.max_value()
  claim ((a ^ b) < 0) == ((a < 0) != (b < 0)) by bits
  claim ((a | b) < 0) == (a < 0 or b < 0) by bits
}

// Changing a member in place keeps everything valid, if its tile and the model are told.
proof fn Points.has_replaced(self, before: Points<K>, key: K, member: Member) {
  require before.is_valid(), before.homes.has(key), has_place(before.tiles.all, before.homes[key])

  spec home = before.homes[key]
  spec was = before.tiles.all[home.tile]

  require @tiles.all.size == before.tiles.all.size

  spec tile = @tiles.all[home.tile]

  require @tiles.all == before.tiles.all.with_item_at(home.tile, tile)
  require tile == Tile {
    ..was,
    cell_counts: tile.cell_counts,
    members: was.members.with_item_at(home.slot, member),
  }

  require member.id == was.members[home.slot].id,
    belongs(member, before.plane, before.shift, was.address)
  require counting.has_counted(tile, was, was.members[home.slot].quarter, member.quarter)

  claim are_consistent(@tiles.all, before.plane, before.shift)
  claim population(@tiles.all) == population(before.tiles.all)
  claim cells_in_use(@tiles.all)
    == cells_in_use(before.tiles.all) - counting.cells_used_by(was) + counting.cells_used_by(tile)
  claim is_indexed(
    @tiles.all,
    before.items.keys,
    before.items.model.with_entry(key, member.position),
    before.homes,
  )

  counting.replacing(tile, was, before.plane, before.shift, home.slot, member)
  indexing.moving(
    @tiles.all, before.tiles.all, before.items.keys, before.items.model, before.homes, key, home,
    member,
  )
}
