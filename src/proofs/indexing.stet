// What it means for each key to lead to its own member of a tile, and the changes that keep that
// so.

import ../arena { Id }
import ../directory { TileIndex }
import ../plane { Point }
import ../points { Place }
import ../tile { Member, Tile }
import ../tiles { has_compacted }

pub spec fn has_place(tiles: [Tile], place: Place) -> Bool {
  place.tile < tiles.size and place.slot < tiles[place.tile].members.size
}

pub spec fn member_at(tiles: [Tile], place: Place) -> Member {
  require has_place(tiles, place)

  tiles[place.tile].members[place.slot]
}

// Whether each member is at the home of its key, with the position that the model gives that key,
// and each home has its key's member.
pub spec fn is_indexed<K: Key + Owned + Copy>(
  tiles: [Tile],
  keys: [K],
  model: SpecMap<K, Point>,
  homes: SpecMap<K, Place>,
) -> Bool {
  opaque

  (every index, tile in tiles {
    every slot, member in tile.members {
      member.id < keys.size
        and model.get(keys[member.id]) == member.position
        and homes.get(keys[member.id]) is some(home)
        and home.tile == index
        and home.slot == slot
    }
  })
    and every key, home in homes {
      has_place(tiles, home) and keys.get(member_at(tiles, home).id) == key
    }
}

pub proof fn key_has_member<K: Key + Owned + Copy>(
  tiles: [Tile],
  keys: [K],
  model: SpecMap<K, Point>,
  homes: SpecMap<K, Place>,
  key: K,
) {
  require is_indexed(tiles, keys, model, homes), homes.has(key)
  claim has_place(tiles, homes[key]) and keys.get(member_at(tiles, homes[key]).id) == key
  claim model.get(key) == member_at(tiles, homes[key]).position
}

pub proof fn member_has_key<K: Key + Owned + Copy>(
  tiles: [Tile],
  keys: [K],
  model: SpecMap<K, Point>,
  homes: SpecMap<K, Place>,
  place: Place,
) {
  require is_indexed(tiles, keys, model, homes), has_place(tiles, place)
  claim keys.get(member_at(tiles, place).id) is some(key)
    and homes.get(key) == place
    and model.get(key) == member_at(tiles, place).position
}

// Whether some tiles have the members that they had, and any new tile has none.
spec fn have_same_members(tiles: [Tile], before: [Tile]) -> Bool {
  tiles.size >= before.size and every index, tile in tiles {
    if index < before.size {
      tile.members == before[index].members
    } else {
      tile.members.is_empty()
    }
  }
}

// Whether one tile has these members, and the others have those that they had.
spec fn has_members(tiles: [Tile], before: [Tile], changed: Int, members: [Member]) -> Bool {
  tiles.size == before.size and every index, tile in tiles {
    if index == changed { tile.members == members } else { tile.members == before[index].members }
  }
}

pub proof fn rearranging<K: Key + Owned + Copy>(
  tiles: [Tile],
  before: [Tile],
  keys: [K],
  model: SpecMap<K, Point>,
  homes: SpecMap<K, Place>,
) {
  require is_indexed(before, keys, model, homes), have_same_members(tiles, before)
  claim is_indexed(tiles, keys, model, homes)
}

pub proof fn adding<K: Key + Owned + Copy>(
  tiles: [Tile],
  before: [Tile],
  keys: [K],
  model: SpecMap<K, Point>,
  homes: SpecMap<K, Place>,
  place: Place,
  member: Member,
) {
  require is_indexed(before, keys, model, homes),
    member.id < keys.size,
    not homes.has(keys[member.id])
  require model.get(keys[member.id]) == member.position
  require place.tile < before.size, place.slot == before[place.tile].members.size
  require has_members(tiles, before, place.tile, before[place.tile].members + [member])
  claim is_indexed(tiles, keys, model, homes.with_entry(keys[member.id], place))
}

// The tile's last member takes over the place, unless that's the one that leaves.
pub proof fn removing<K: Key + Owned + Copy>(
  tiles: [Tile],
  before: [Tile],
  keys: [K],
  model: SpecMap<K, Point>,
  homes: SpecMap<K, Place>,
  key: K,
  place: Place,
  new_homes: SpecMap<K, Place>,
) {
  require is_indexed(before, keys, model, homes), homes.get(key) == place, has_place(before, place)
  require has_members(
    tiles,
    before,
    place.tile,
    before[place.tile].members.swap_removed(place.slot),
  )
  require if has_place(tiles, place) {
    keys.get(member_at(tiles, place).id) is some(shifted)
      and identical(new_homes, homes.without(key).with_entry(shifted, place))
  } else {
    identical(new_homes, homes.without(key))
  }

  claim is_indexed(tiles, keys, model, new_homes)

  unfold is_indexed(before, keys, model, homes)
}

pub proof fn moving<K: Key + Owned + Copy>(
  tiles: [Tile],
  before: [Tile],
  keys: [K],
  model: SpecMap<K, Point>,
  homes: SpecMap<K, Place>,
  key: K,
  place: Place,
  member: Member,
) {
  require is_indexed(before, keys, model, homes), homes.get(key) == place, has_place(before, place)
  require member.id == member_at(before, place).id
  require has_members(
    tiles,
    before,
    place.tile,
    before[place.tile].members.with_item_at(place.slot, member),
  )
  claim is_indexed(tiles, keys, model.with_entry(key, member.position), homes)
}

// A key that's in no tile is dropped, and the last key's member is given its id.
pub proof fn dropping<K: Key + Owned + Copy>(
  tiles: [Tile],
  before: [Tile],
  keys: [K],
  model: SpecMap<K, Point>,
  homes: SpecMap<K, Place>,
  id: Id,
) {
  require is_indexed(before, keys, model, homes), id < keys.size, not homes.has(keys[id])
  require if id < keys.size - 1 {
    homes.get(keys[keys.size - 1]) is some(home)
      and has_place(before, home)
      and member_at(before, home).id == keys.size - 1
      and has_members(
        tiles,
        before,
        home.tile,
        before[home.tile].members.with_item_at(home.slot, Member { ..member_at(before, home), id }),
      )
  } else {
    tiles == before
  }

  claim is_indexed(tiles, keys.swap_removed(id), model.without(keys[id]), homes)
}

pub proof fn renumbering<K: Key + Owned + Copy>(
  tiles: [Tile],
  before: [Tile],
  keys: [K],
  model: SpecMap<K, Point>,
  homes: SpecMap<K, Place>,
  new_keys: [K],
) {
  require is_indexed(before, keys, model, homes), tiles.size == before.size
  require every index, tile in tiles {
    tile.members.size == before[index].members.size and every slot, member in tile.members {
      was = before[index].members[slot]
      member.position == was.position and new_keys.get(member.id) == keys.get(was.id)
    }
  }

  claim is_indexed(tiles, new_keys, model, homes)
}

pub proof fn compacting<K: Key + Owned + Copy>(
  tiles: [Tile],
  before: [Tile],
  keys: [K],
  model: SpecMap<K, Point>,
  homes: SpecMap<K, Place>,
  new_indexes: [TileIndex],
  new_homes: SpecMap<K, Place>,
) {
  require is_indexed(before, keys, model, homes),
    has_compacted(tiles, before, new_indexes, before.size)
  require before[0].size == 0, every tile in before { tile.size == tile.members.size }
  require every key: K {
    if homes.get(key) is some(home) {
      new_indexes.get(home.tile) is some(tile)
        and new_homes.get(key) == Place { tile, slot: home.slot }
    } else {
      not new_homes.has(key)
    }
  }

  claim is_indexed(tiles, keys, model, new_homes)

  unfold is_indexed(before, keys, model, homes)
}
