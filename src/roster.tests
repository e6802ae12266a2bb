const anywhere = Place { tile: 1, slot: 0 }

fn roster_of(count: Int) -> Roster<Int> {
  var roster = Roster<Int>.new()
  for key in 0..count { roster.places[100 + key] = anywhere }
  roster
}

test "after one round in any order, each guess is right" {
  var roster = roster_of(5)
  order = [103, 100, 104, 102, 101]
  for key in order { expect roster.take_turn(key) == Index(key - 100) }
  _ = roster.take_turn(order[0])
  for key in order[1..] {
    expect roster.guess() == key - 100
    _ = roster.take_turn(key)
  }
}

test "items that move in the order they were added need no successors" {
  var roster = roster_of(5)
  for turn in 0..15 { expect roster.take_turn(100 + turn % 5) == Index(turn % 5) }
  expect roster.successors.is_empty()
}

type Call = add(u8) | remove(u8) | take_turn(u8)

test "a guess that's out of date never gives the wrong index" (calls: List<Call>) {
  var roster = Roster<u8>.new(), keys = List<u8>()
  for call in calls {
    match call {
      :add(key) => if roster.places.put(key % 6, anywhere) is none { keys.push(key % 6) }
      :remove(key) => {
        expect (roster.remove(key % 6) is not none) == keys.has(key % 6)
        if keys.find(key % 6) is some(index) { keys.swap_remove(index) }
      }
      :take_turn(key) =>
        expect roster.take_turn(key % 6) == keys.find(key % 6).map(index => Index(index))
    }

    expect roster.places.keys() == keys and roster.successors.size <= keys.size
  }
}
