// Tests the distances of a block's eight items at once, in 16-bit arithmetic.

import ./tile { Block, Spot, lanes, max_side }

// The largest radius that a sieve can test. Up to this, no step from a center to a spot overflows,
// and no circle reaches an unused lane.
pub const max_radius = 10_000

pub type Radius = Int where 0 <= it <= max_radius

// A center, measured from the corner of a tile that its circle comes near.
pub type Coordinate = Int where -max_side <= it <= max_side + max_radius

// Adding this to a spot subtracts a center from both of its coordinates. It adds 2^15 to x too, so
// that x can't borrow from y.
pub type Origin = u32

pub fn origin_at(x: Coordinate, y: Coordinate) -> Origin { u32.wrap(0x8000 - x - y * 0x1_0000) }

// The step from a center to a spot, with a signed x in the low 16 bits and a signed y in the high.
pub type Step = u32

pub inline fn step_to(spot: Spot, origin: Origin) -> Step { (spot +% origin) ^ 0x8000 }
pub inline fn across(step: Step) -> i32 { i16.wrap(step) }
pub inline fn down(step: Step) -> i32 { i32.wrap(step) >> 16 }

// Returns a bit for each lane whose item is within the radius.
pub inline fn lanes_within(block: Block, origin: Origin, radius: Radius) -> u32 {
  limit = i32(radius * radius)
  var mask: u32 = 0
  for lane in 0..lanes {
    step = step_to(block.spots[lane], origin)

    // Only two coordinates of -2^15 could overflow, and a step's x is never that.
    squared = across(step) * across(step) +% down(step) * down(step)
    mask |= if squared <= limit { u32(1) << lane } else { 0 }
  }

  mask
}

// Returns a bit for each item of up to eight blocks that's within the radius.
pub simd fn slots_within(blocks: [Block], origin: Origin, radius: Radius) -> u64 {
  require blocks.size <= 8

  var mask: u64 = 0
  for index, block in blocks {
    mask |= u64(lanes_within(block, origin, radius)) <<% (index * lanes)
  }

  mask
}
