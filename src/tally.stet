// A count for each of a row of slots, as a Fenwick tree. Changing a count, or finding where the
// running total passes a number, takes logarithmic time.

// For n from 1, `sums[n - 1]` adds up the `span(n)` slots that end with slot n - 1.
pub type Tally { sums: List<Int>, pub readonly total: Int = 0 }

// The lowest bit that's set.
fn span(n: Int) -> Int { n & -n }

pub fn Tally.new(slots: Size) -> Tally { Tally { sums: List.filled(slots, 0) } }

pub fn Tally.add(edit self, slot: Size, change: Int) {
  @total += change
  var n = slot + 1
  while n <= @sums.size {
    @sums[n - 1] += change
    n += span(n)
  }
}

// If each slot were listed in order, as many times as its count, this would be the one at `rank`.
pub fn Tally.slot_at(self, rank: Int) -> Int {
  require 0 <= rank < @total

  var passed = 0, left = rank, stride = 1
  while stride * 2 <= @sums.size { stride *= 2 }
  while stride > 0 {
    if @sums.get(passed + stride - 1) is some(sum) and sum <= left {
      passed += stride
      left -= sum
    }

    stride /= 2
  }

  passed
}
