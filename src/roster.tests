fn roster_of(count: Int) -> Roster<Int> {
  var roster = Roster<Int>.new()
  for key in 0..count { _ = roster.add(100 + key) }
  roster
}

test "after one round in any order, each guess is right" {
  var roster = roster_of(5)
  order = [103, 100, 104, 102, 101]
  for key in order { expect roster.take_turn(key) == Id(key - 100) }
  _ = roster.take_turn(order[0])
  for key in order[1..] {
    expect roster.guess() == key - 100
    _ = roster.take_turn(key)
  }
}

test "items that move in the order they were added need no successors" {
  var roster = roster_of(5)
  for turn in 0..15 { expect roster.take_turn(100 + turn % 5) == Id(turn % 5) }
  expect roster.successors.is_empty()
}

type Call = add(u8) | remove(u8) | take_turn(u8)

test "a guess that's out of date never gives the wrong id" (calls: List<Call>) {
  var roster = Roster<u8>.new(), keys = List<u8>()
  for call in calls {
    match call {
      :add(key) => if roster.add(key % 6) { keys.push(key % 6) }
      :remove(key) => if roster.swap_remove(key % 6) is some(id) {
        expect keys.swap_remove(id) == key % 6
      }
      :take_turn(key) => expect roster.take_turn(key % 6) == keys.find(key % 6).map(id => Id(id))
    }

    expect roster.keys.keys() == keys and roster.successors.size <= keys.size
  }
}
