// Decides when a list or a map should give memory back, since neither does that by itself.

// Spare room for this few items isn't worth a reallocation.
const small_size = 8

// The most that a collection has held since it last shrank, as of its last removal.
pub type HighWater { pub readonly peak: Size = 0 }

pub fn HighWater.new() -> HighWater { HighWater {} }

// Call this after each removal, and shrink the collection if it returns true. By then three items
// have left for each one that has to be copied, so a removal takes amortised constant time.
pub fn HighWater.note_removal(edit self, remaining: Size) -> Bool {
  @note_drop(remaining + 1, remaining)
}

// The same, for a collection that has lost any number of items at once.
pub fn HighWater.note_drop(edit self, before: Size, remaining: Size) -> Bool {
  @peak = max(@peak, before)
  if @peak <= small_size or remaining > @peak / 4 { return false }
  @peak = remaining
  true
}
