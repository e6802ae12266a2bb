test "a collection that drains shrinks each time it's down to a quarter" {
  var mark = HighWater.new(), shrunk_at = List<Size>()
  for remaining in reverse 0..1000 {
    if mark.note_removal(remaining) { shrunk_at.push(remaining) }
  }

  expect shrunk_at == [250, 62, 15, 3]
}

test "a collection that hovers at one size never shrinks" {
  var mark = HighWater.new()
  remaining = each(0, 1, 8, 1000)
  for _ in 0..100 { expect not mark.note_removal(remaining) }
}
