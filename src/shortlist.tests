fn candidate_at(slot: u32, distance: i128) -> Candidate {
  Candidate { place: Place { tile: 1, slot }, distance }
}

test "a candidate is kept just when fewer than the count are nearer" (
  distances: List<u8>,
  few: u8,
) {
  count: Count = each(Int(few % 8) + 1, Int.max_value())
  all = List.filled_by(distances.size, slot => candidate_at(u32(slot), distances[slot] % 16))
  var shortlist = Shortlist.new(count, 12)
  for candidate in all {
    if candidate.distance <= shortlist.limit { shortlist.add(candidate) }
  }

  shortlist.trim()
  due = all.filter(
    one => one.distance <= 12 and all.count(other => other.distance < one.distance) < count
  )
  expect shortlist.kept.sorted_by(candidate => candidate.place.slot) == due
  expect shortlist.kept.map(candidate => candidate.distance).is_sorted()
}

test "the limit shrinks as soon as there are enough candidates" {
  var shortlist = Shortlist.new(2, 100)
  shortlist.add(candidate_at(0, 9))
  expect shortlist.limit == 100
  shortlist.add(candidate_at(1, 4))
  expect shortlist.limit == 9
}
