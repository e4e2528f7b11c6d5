// Finds medians without moving any value. It guesses one, counts the values that are below the
// guess with vector instructions, and halves the range. Positive floats are in the same order as
// their bits, so that takes at most 31 passes, and about ten for a few hundred values.
import masks
import cpu/simd512
import ./kernels { lanes }

// At most half of the values are below `low`, and `below` says how many. More are below `high`.
data Search { low: u32, high: u32, below: Int = 0 }

inline fn Search.over(values: [F32]) -> Search {
  var least = [F32.infinity(); lanes], most = [F32(0); lanes]
  for block in 0..values.size / lanes {
    for k in 0..lanes {
      value = values[block * lanes + k]
      least[k] = if value < least[k] { value } else { least[k] }
      most[k] = if (value > most[k]) & (value < F32.infinity()) { value } else { most[k] }
    }
  }

  Search { low: lowest_bits(least), high: highest_bits(most) + 1 }
}

inline fn lowest_bits(row: [F32; lanes]) -> u32 {
  var lowest = u32.max_value()
  for k in 0..lanes { lowest = min(lowest, row[k].bits()) }
  lowest
}

inline fn highest_bits(row: [F32; lanes]) -> u32 {
  var highest: u32 = 0
  for k in 0..lanes { highest = max(highest, row[k].bits()) }
  highest
}

inline fn Search.is_done(self, half: Int) -> Bool { (@below == half) | (@high - @low == 1) }

inline fn Search.narrowed(self, values: [F32], half: Int) -> Search {
  guess = @low + (@high - @low) / 2
  limit = F32.from_bits(guess)
  var below = 0
  for block in 0..values.size / lanes {
    below += masks.bitmask_x16(k => values[block * lanes + k] < limit).count_ones()
  }

  // Either side is as likely as the other, so this chooses by arithmetic and not by a branch.
  is_low = u32(below <= half)
  Search {
    low: max(@low, guess * is_low),
    high: max(guess, @high * is_low),
    below: max(@below, below * Int(is_low)),
  }
}

inline fn Search.median(self, values: [F32], count: Size) -> F32 {
  limit = F32.from_bits(@low)
  var above = [F32.infinity(); lanes], under = [F32(0); lanes]
  for block in 0..values.size / lanes {
    for k in 0..lanes {
      value = values[block * lanes + k]
      above[k] = if (value >= limit) & (value < above[k]) { value } else { above[k] }
      under[k] = if (value < limit) & (value > under[k]) { value } else { under[k] }
    }
  }

  upper = F32.from_bits(lowest_bits(above))
  lower = if @below * 2 == count { F32.from_bits(highest_bits(under)) } else { upper }
  (lower + upper) / 2.0
}

// Each list has `count` frequencies above 0, and then infinities up to a multiple of `lanes`. The
// two searches run side by side, since a pass spends much of its time waiting for the one before.
pub simd fn of_both(first: [F32], second: [F32], count: Size) -> (F32, F32) {
  require 0 < count <= first.size, first.size == second.size, first.size % lanes == 0

  simd512.enable()
  half = count / 2
  var a = Search.over(first), b = Search.over(second)
  for _bit in 0..31 {
    if a.is_done(half) & b.is_done(half) { break }
    (a, b) = (a.narrowed(first, half), b.narrowed(second, half))
  }

  (a.median(first, count), b.median(second, count))
}

// Finds a median by sorting, for a list that isn't padded. Of an even number, it's the mean of the
// middle two.
pub fn of(take values: List<F64>) -> F64 {
  require not values.is_empty()

  values.sort_by(value => value)
  (values[(values.size - 1) / 2] + values[values.size / 2]) / 2.0
}
