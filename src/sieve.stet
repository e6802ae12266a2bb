// Tests the distances of eight items at once, in 16-bit arithmetic.

part proofs/sieve

import ./arena { lanes }
import ./tile { Spot, max_side, x_of, y_of }

// The largest radius that a sieve can test. Up to this, no step from a center to a spot overflows.
pub const max_radius = 1 << 14

pub type Radius = Int where 0 <= it <= max_radius

// A center, measured from the corner of a tile that its circle comes near.
pub type FromTile = Int where -max_side <= it < max_side + max_radius

// Adding this to a spot subtracts a center from both of its coordinates. It adds 2^15 to x too, so
// that x can't borrow from y.
pub type Bias = u32

pub fn bias_for(x: FromTile, y: FromTile) -> Bias { u32.wrap(0x8000 - x - y * 0x1_0000) }

// The step from a center to a spot, with a signed x in the low 16 bits and a signed y in the high.
pub type Step = u32

pub inline fn step_to(spot: Spot, bias: Bias) -> Step { (spot +% bias) ^ 0x8000 }
pub inline fn across(step: Step) -> i32 { i16.wrap(step) }
pub inline fn down(step: Step) -> i32 { i32.wrap(step) >> 16 }

// Whether a step is no longer than a radius, by the sieve's arithmetic.
pub spec fn passes(step: Step, radius: Radius) -> Bool {
  opaque

  i32(across(step) * across(step)) +% i32(down(step) * down(step)) <= radius * radius
}

pub type Steps = [Step; lanes]

// Returns the steps to the spots from an entry on.
internal inline fn steps_from(spots: [Spot], entry: Size, bias: Bias) -> Steps {
  proved require entry + lanes <= spots.size
  claim never panics
  claim every lane in 0..lanes { result[lane] == step_to(spots[entry + lane], bias) }

  row = spots[entry..entry + lanes]
  var steps = [Step(0); lanes]
  for lane in 0..lanes { steps[lane] = step_to(row[lane], bias) }
  steps
}

// Returns a bit for each of the first `count` steps that's within the radius.
pub inline fn lanes_within(steps: Steps, count: Size, radius: Radius) -> u8 {
  claim never panics
  claim every lane in 0..lanes {
    has_bit(result, lane) == (lane < count and passes(steps[lane], radius))
  }

  limit = i32(radius * radius + 1)
  var mask: u32 = 0
  for lane in 0..lanes {
    // Only two coordinates of -2^15 could overflow, and no step has one.
    step = steps[lane]
    squared = across(step) * across(step) +% down(step) * down(step)
    mask |= if squared < limit { u32(1) << lane } else { 0 }
  }

  u8.wrap(mask & ((u32(1) << min(count, lanes)) - 1))
}
