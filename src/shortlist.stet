// Keeps the nearest few of the candidates that it's given, and any that tie with the last of them.

import ./points { Place }

// Distances are squared, so that they're exact.
pub data Candidate { place: Place, distance: i128 }

pub type Count = Int where it >= 1

pub type Shortlist {
  pub readonly count: Count,
  // Nothing that's farther than this can be among the nearest. It only ever shrinks.
  pub readonly limit: i128,
  // The candidates that are within the limit. Between trims there may be some to spare.
  pub readonly kept: List<Candidate>,
  // How many there will be at the next trim.
  trim_at: Int,
}

pub fn Shortlist.new(count: Count, limit: i128) -> Shortlist {
  Shortlist { count, limit, kept: [], trim_at: count }
}

// Adds a candidate that's within the limit.
pub fn Shortlist.add(edit self, candidate: Candidate) {
  @kept.push(candidate)
  if @kept.size >= @trim_at { @trim() }
}

// Puts the candidates in order, and drops each one that has `count` others strictly nearer.
pub fn Shortlist.trim(edit self) {
  @kept.sort_with((a, b) => a.distance < b.distance)
  last = @kept.get(@count - 1) else return
  @limit = last.distance
  @kept.retain(candidate => candidate.distance <= @limit)

  // Ties can keep any number, so the next sort waits until as many again have come to pay for it.
  @trim_at = 2 * @kept.size
}
