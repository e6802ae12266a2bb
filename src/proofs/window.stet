// Both ways of sifting a window lay its runs end to end, and go along that line of positions.

part of window

// Each run starts at its entry in `firsts`, and the last entry is where the line ends.
spec data Line { window: Window, arena: Arena, firsts: [Int; 5] }

// The line that has each run rounded up to whole rows.
spec fn Window.in_rows(self, arena: Arena) -> Line {
  a = whole_rows(@runs[0].size)
  b = a + whole_rows(@runs[1].size)
  c = b + whole_rows(@runs[2].size)
  Line { window: self, arena, firsts: [0, a, b, c, c + whole_rows(@runs[3].size)] }
}

spec fn whole_rows(size: Int) -> Int { (size + lanes - 1) / lanes * lanes }

spec fn Line.is_valid(self) -> Bool {
  @window.is_in(@arena) and @firsts[0] == 0 and every corner in 0..4 {
    @firsts[corner] + @window.runs[corner].size <= @firsts[corner + 1]
  }
}

spec fn Line.corner_at(self, position: Int) -> Int {
  Int(position >= @firsts[1]) + Int(position >= @firsts[2]) + Int(position >= @firsts[3])
}

spec fn Line.is_hit(self, position: Int) -> Bool {
  corner = @corner_at(position)
  @window.runs[corner].is_hit(@arena, @window.radius, position - @firsts[corner])
}

spec fn Line.sighting(self, position: Int) -> Sighting {
  corner = @corner_at(position)
  @window.runs[corner].sighting(@arena, position - @firsts[corner])
}

// The hits that come before a position.
spec fn Line.sightings(self, end: Int) -> [Sighting] {
  if end <= 0 { return [] }
  if @is_hit(end - 1) { @sightings(end - 1) + [@sighting(end - 1)] } else { @sightings(end - 1) }
}

spec fn Line.rank(self, position: Int) -> Int { @sightings(position).size }

proof fn Line.skips(self, from: Int, to: Int) {
  require 0 <= from <= to, every position in from..to { not @is_hit(position) }
  claim @rank(to) == @rank(from)
  decreases to - from

  if from < to { @skips(from, to - 1) }
}

proof fn Line.only_grows(self, from: Int, to: Int) {
  require 0 <= from <= to
  claim @sightings(from).is_prefix_of(@sightings(to))
  decreases to - from

  if from < to { @only_grows(from, to - 1) }
}

proof fn Line.goes_through_run(self, corner: Int, count: Int) {
  require @is_valid(), 0 <= corner < 4, 0 <= count <= @firsts[corner + 1] - @firsts[corner]

  spec run = @window.runs[corner]
  claim @sightings(@firsts[corner] + count)
    == @sightings(@firsts[corner]) + run.sightings(@arena, @window.radius, min(count, run.size))

  if count > 0 {
    @goes_through_run(corner, count - 1)
    prove @corner_at(@firsts[corner] + count - 1) == corner
  }
}

// Each hit's rank is its place among the window's sightings.
proof fn Line.has_all_sightings(self) {
  require @is_valid()

  spec all = @window.sightings(@arena)
  claim @rank(0) == 0 and @rank(@firsts[4]) == all.size
  claim every position in 0..@firsts[4] + 1 { @rank(position) <= all.size }
  claim every position in 0..@firsts[4] {
    not @is_hit(position) or all.get(@rank(position)) == @sighting(position)
  }

  @goes_through_run(0, @firsts[1])
  @goes_through_run(1, @firsts[2] - @firsts[1])
  @goes_through_run(2, @firsts[3] - @firsts[2])
  @goes_through_run(3, @firsts[4] - @firsts[3])
  prove @sightings(@firsts[4]) == all

  prove every position in 0..@firsts[4] {
    not @is_hit(position) or all.get(@rank(position)) == @sighting(position)
  } by {
    @only_grows(position + 1, @firsts[4])
  }
}

// How many of the lanes before one are set in a mask.
spec fn bits_below(mask: u8, lane: Int) -> Int {
  if lane <= 0 { 0 } else { bits_below(mask, lane - 1) + Int(has_bit(mask, lane - 1)) }
}

proof fn orders_are_right(mask: u8) {
  claim mask.count_ones() == bits_below(mask, lanes) <= lanes
  claim every k in 0..mask.count_ones() {
    has_bit(mask, packing_orders[mask][k]) and bits_below(mask, packing_orders[mask][k]) == k
  }
}

// A mask's packing order lists a row's hits by their ranks.
proof fn Line.packs(self, row: Int, mask: u8) {
  require row >= 0, every lane in 0..lanes { has_bit(mask, lane) == @is_hit(row + lane) }
  claim mask.count_ones() <= lanes and @rank(row + lanes) == @rank(row) + mask.count_ones()
  claim every k in 0..mask.count_ones() {
    @is_hit(row + packing_orders[mask][k])
      and @rank(row + packing_orders[mask][k]) == @rank(row) + k
  }

  orders_are_right(mask)
  prove every end in 0..lanes + 1 { @rank(row + end) == @rank(row) + bits_below(mask, end) }
}
