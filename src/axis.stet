// The geometry of one axis, which either goes on for as long as Int does or wraps around.

pub type Length = Int where it >= 1

// If there's a period, coordinates run from 0 up to it, and then start again at 0.
pub data Axis { cell_size: Length, period: Length? }

// Returns the usual name for a coordinate, which on an axis that wraps is in 0..period.
pub fn Axis.wrap(self, coordinate: Int) -> Int {
  period = @period else return coordinate
  if 0 <= coordinate < period { coordinate } else { coordinate.floor_mod(period) }
}

// Returns the cell that a wrapped coordinate is in. If the cell size doesn't divide the period, the
// last cell is narrower than the others.
pub fn Axis.cell_of(self, coordinate: Int) -> Int { coordinate.floor_div(@cell_size) }

// Returns the shortest step from one wrapped coordinate to another. If both ways round are equally
// long, it's the one that doesn't cross the edge.
pub fn Axis.offset(self, from: Int, to: Int) -> i128 {
  direct = i128(to) - from
  period = @period else return direct
  half = period / 2
  if direct > half { direct - period } else if direct < -half { direct + period } else { direct }
}
