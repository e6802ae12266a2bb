import random

fn candidate_at(id: Id, distance: i128) -> Candidate {
  Candidate { id, offset: Point { x: 0, y: 0 }, distance }
}

fn check(distances: [u8], count: Count) {
  all = List.filled_by(distances.size, id => candidate_at(Id(id), distances[id] % 16))
  var shortlist = Shortlist.new(count, 12)
  for candidate in all {
    if candidate.distance <= shortlist.limit { shortlist.add(candidate) }
  }

  shortlist.finish()
  found = shortlist.kept
  due = all.filter(
    one => one.distance <= 12 and all.count(other => other.distance < one.distance) < count
  )
  expect found.sorted_by(candidate => candidate.id) == due
  expect found.map(candidate => candidate.distance).is_sorted()
}

test "a candidate is kept just when fewer than the count are nearer" (
  distances: List<u8>,
  few: u8,
) {
  check(distances, each(Int(few % 8) + 1, Int.max_value()))
}

test "that's so as a list goes from short to long and back" {
  var rng = random.new(each(0..10))
  distances = List.filled_by(300, i => u8(if i < 50 { 11 } else { rng.below(16) }))
  check(distances, each(1, short_size - 1, short_size, short_size + 1, 100, Int.max_value()))
}

test "the limit shrinks as soon as there are enough candidates" {
  var shortlist = Shortlist.new(2, 100)
  shortlist.add(candidate_at(0, 9))
  expect shortlist.limit == 100
  shortlist.add(candidate_at(1, 4))
  expect shortlist.limit == 9
}
