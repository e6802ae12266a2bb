// Keeps the nearest few of the candidates that it's given, and any that tie with the last of them.

import ./arena { Id }
import ./plane { Point }

// Distances are squared, so that they're exact.
pub data Candidate { id: Id, offset: Point, distance: i128 }

pub type Count = Int where it >= 1

// A list of up to this many is kept in order. A longer one is only sorted now and then.
const short_size = 32

pub type Shortlist {
  pub readonly count: Count,
  // Nothing that's farther than this can be among the nearest. It only ever shrinks.
  pub readonly limit: i128,
  // The limit that it started with.
  pub readonly first_limit: ProofOnly<i128>,
  // The candidates that are within the limit. A long list may have some to spare until it's sorted.
  pub readonly kept: List<Candidate>,
  // The size at which a long list is next sorted.
  sort_at: Int,
}

pub spec fn Shortlist.is_valid(self) -> Bool {
  @is_sound() and (@kept.size > short_size or @is_trimmed())
}

// Whether no item is kept twice, and the limit has only shrunk if there are enough within it.
pub spec fn Shortlist.is_sound(self) -> Bool {
  have_distinct_ids(@kept)
    and (every candidate in @kept { candidate.distance <= @limit })
    and @limit <= @first_limit
    and (@limit == @first_limit or @kept.size >= @count)
}

// Whether the candidates are in order, and any after the first `count` tie with the last of those.
pub spec fn Shortlist.is_trimmed(self) -> Bool {
  is_in_order(@kept) and (@kept.size < @count or @limit == @kept[@count - 1].distance)
}

// Whether this has taken the place of another, and kept just those of some candidates that are
// still within the limit.
pub spec fn Shortlist.has_narrowed(self, before: Shortlist, candidates: [Candidate]) -> Bool {
  @count == before.count
    and @first_limit == before.first_limit
    and @limit <= before.limit
    and every candidate: Candidate {
      @kept.has(candidate) == (candidates.has(candidate) and candidate.distance <= @limit)
    }
}

pub spec fn have_distinct_ids(candidates: [Candidate]) -> Bool {
  every j in 0..candidates.size {
    every i in 0..j { candidates[i].id != candidates[j].id }
  }
}

pub spec fn is_in_order(candidates: [Candidate]) -> Bool {
  every j in 0..candidates.size {
    every i in 0..j { candidates[i].distance <= candidates[j].distance }
  }
}

pub fn Shortlist.new(count: Count, limit: i128) -> Shortlist {
  claim result.is_valid() and result.kept.is_empty() and result.count == count
  claim result.limit == limit and result.first_limit == limit

  var kept = List<Candidate>()
  kept.reserve(min(count, short_size) + 1)
  Shortlist { count, limit, first_limit: proof_only(limit), kept, sort_at: count }
}

// Adds a new candidate that's within the limit.
internal fn Shortlist.add(edit self, candidate: Candidate) {
  proved require @is_valid(), candidate.distance <= @limit
  proved require every other in @kept { other.id != candidate.id }
  claim never panics
  claim @is_valid() and @has_narrowed(old self, old @kept + [candidate])

  if @kept.size < short_size {
    insert_in_order(edit @kept, candidate)
    @trim()
  } else {
    @kept.push(candidate)
    if @kept.size >= @sort_at { @sort() }
  }
}

// Leaves just the nearest candidates, in order.
internal fn Shortlist.finish(edit self) {
  proved require @is_valid()
  claim never panics
  claim @is_sound() and @is_trimmed() and @has_narrowed(old self, old @kept)

  if @kept.size > short_size { @sort() }
}

inline fn insert_in_order(edit kept: List<Candidate>, candidate: Candidate) {
  proved require is_in_order(kept), have_distinct_ids(kept + [candidate])
  claim never panics
  claim is_in_order(kept) and have_distinct_ids(kept) and kept.size == old kept.size + 1
  claim every other: Candidate {
    kept.has(other) == ((old kept).has(other) or other == candidate)
  }

  var at = kept.size
  kept.push(candidate)
  while at > 0 and kept[at - 1].distance > candidate.distance {
    kept[at] = kept[at - 1]
    at -= 1
  }

  kept[at] = candidate
}

fn Shortlist.sort(edit self) {
  proved require @is_sound()
  claim never panics
  claim @is_sound() and @is_trimmed() and @has_narrowed(old self, old @kept)

  @kept.sort_with((a, b) => a.distance < b.distance)
  @trim()

  // Ties can keep any number, so the next sort waits until as many again have come to pay for it.
  @sort_at = 2 * @kept.size
}

// Drops each candidate that has `count` others strictly nearer.
inline fn Shortlist.trim(edit self) {
  proved require @is_sound(), is_in_order(@kept)
  claim never panics
  claim @is_sound() and @is_trimmed() and @has_narrowed(old self, old @kept)

  last = @kept.get(@count - 1) else return
  @limit = last.distance
  var size = @kept.size
  while @kept[size - 1].distance > @limit { size -= 1 }

  @kept.truncate(size)
}
