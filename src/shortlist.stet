// Keeps the nearest few of the candidates that it's given, and any that tie with the last of them.

import ./arena { Id }
import ./plane { Point }

// Distances are squared, so that they're exact.
pub data Candidate { id: Id, offset: Point, distance: i128 }

pub type Count = Int where it >= 1

// A list of up to this many is kept in order. A longer one is only sorted now and then.
const short_size = 32

pub type Shortlist {
  pub readonly count: Count,
  // Nothing that's farther than this can be among the nearest. It only ever shrinks.
  pub readonly limit: i128,
  // The candidates that are within the limit. A long list may have some to spare until it's sorted.
  pub readonly kept: List<Candidate>,
  // The size at which a long list is next sorted.
  sort_at: Int,
}

pub fn Shortlist.new(count: Count, limit: i128) -> Shortlist {
  var kept = List<Candidate>()
  kept.reserve(min(count, short_size) + 1)
  Shortlist { count, limit, kept, sort_at: count }
}

// Adds a candidate that's within the limit.
pub fn Shortlist.add(edit self, candidate: Candidate) {
  @kept.push(candidate)
  if @kept.size <= short_size {
    var at = @kept.size - 1
    while at > 0 and @kept[at - 1].distance > candidate.distance {
      @kept[at] = @kept[at - 1]
      at -= 1
    }

    @kept[at] = candidate
    @trim()
  } else if @kept.size >= @sort_at {
    @sort()
  }
}

// Returns the nearest candidates, in order.
pub fn Shortlist.finish(take self) -> List<Candidate> {
  if @kept.size > short_size { @sort() }
  @kept
}

fn Shortlist.sort(edit self) {
  @kept.sort_with((a, b) => a.distance < b.distance)
  @trim()

  // Ties can keep any number, so the next sort waits until as many again have come to pay for it.
  @sort_at = 2 * @kept.size
}

// Drops each candidate that has `count` others strictly nearer. They have to be in order.
inline fn Shortlist.trim(edit self) {
  last = @kept.get(@count - 1) else return
  @limit = last.distance
  var size = @kept.size
  while @kept[size - 1].distance > @limit { size -= 1 }
  @kept.truncate(size)
}
