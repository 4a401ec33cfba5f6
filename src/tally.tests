type Slots = Int where 1 <= it <= 70
type Count = Int where 0 <= it <= 2

test "a tally agrees with a plain list" (slots: Slots, changes: List<(u8, Count)>) {
  var tally = Tally(slots), counts = List.filled(slots, 0)
  for (number, count) in changes {
    slot = Int(number) % slots
    tally.add(slot, count - counts[slot])
    counts[slot] = count
    var listed = List<Int>()
    for at, times in counts { listed.grow_by(times, at) }
    expect List.filled_by(tally.total, rank => tally.slot_at(rank)) == listed
  }
}
