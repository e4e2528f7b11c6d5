// A tracker that picks the wrong resonance lands far from the speaker's other samples of the vowel.
// The adult target is left out of this on purpose: the distance from it is what's being studied.
import masks
import cpu/simd512
import ./grouping { times_at }
import ./kernels { Point, is_further, lanes }
import ./reasons { Rejection, times_rejected }

part proofs/strays

inline fn move_block<T: Plain>(edit column: [T], from: Size, to: Size) {
  require from + lanes <= column.size, to <= from

  claim every i in 0..column.size {
    identical(column[i], (old column)[if to <= i < to + lanes { from + i - to } else { i }])
  }

  var block = [column[from]; lanes]
  for k in 0..lanes { block[k] = column[from + k] }
  for k in 0..lanes { column[to + k] = block[k] }
}

// Clears the bits from `count` on, which stand for padding.
inline fn first_lanes(bits: u16, count: Int) -> u16 {
  require count > 0

  claim every k in 0..lanes { has_bit(result, k) == (has_bit(bits, k) and k < count) }

  bits & (u16.max_value() >> max(lanes - count, 0))
}

inline fn reject_block(
  rows: [Size],
  at: Size,
  strays: u16,
  edit rejected: List<Rejection>,
  given: ProofOnly<Given>,
) {
  proved require given.marks(strays, at), given.is_unread(rows, at)
  proved require rejected == given.rejected_by(at)
  claim rejected == given.rejected_by(at + lanes)

  var left = u64(strays)
  spec var from = 0
  while left != 0 {
    invariant 0 <= from <= lanes, rejected == given.rejected_by(at + from)
    invariant every k in 0..64 {
      has_bit(left, k) == (from <= k < lanes and given.is_stray(at + k))
    }

    lane = masks.first_set_bit(left)
    proof no_strays(given, at, from, lane)
    rejected.push(Rejection { row: rows[at + lane], reason: :stray })
    left = masks.clear_first_set_bit(left)
    spec from = lane + 1
  }

  proof no_strays(given, at, from, lanes)
}

// Moves a block's other samples down to `from`, and returns where they end.
inline fn pack_block(
  edit rows: [Size],
  edit z1: [F32],
  edit z2: [F32],
  at: Size,
  from: Size,
  strays: u16,
  given: ProofOnly<Given>,
) -> Size {
  proved require given.marks(strays, at), given.is_packed(rows, z1, z2, at, from)
  claim given.is_packed(rows, z1, z2, at + lanes, result)

  var to = from
  for k in 0..lanes {
    invariant given.is_packed(rows, z1, z2, at + k, to)

    (rows[to], z1[to], z2[to]) = (rows[at + k], z1[at + k], z2[at + k])
    to += Int((~strays >> k) & 1)
  }

  to
}

pub spec fn adds_only_strays(was: [Rejection], now: [Rejection]) -> Bool {
  every each in now { each.reason is :stray or was.has(each) }
}

// This takes one padded span, which has `count` samples. It moves those that are left to its front,
// and returns their number.
pub simd fn drop(
  edit rows: [Size],
  edit z1: [F32],
  edit z2: [F32],
  count: Size,
  usual: Point,
  max_stray: F32,
  edit rejected: List<Rejection>,
) -> Size {
  require z1.size == rows.size, z2.size == rows.size, rows.size % lanes == 0
  require count <= rows.size < count + lanes

  claim result <= count, result + rejected.size == count + old rejected.size
  claim adds_only_strays(old rejected, rejected)
  claim every row: Size {
    times_at(rows, 0, result, row) + times_rejected(rejected, row)
      == times_at(old rows, 0, count, row) + times_rejected(old rejected, row)
  }

  // It rejects as many as are too far. A row that's left isn't, and still has its own values.
  claim count - result
    == range_list(0, count).count(i => is_further((old z1)[i], (old z2)[i], usual, max_stray))
  claim every i in 0..result { not is_further(z1[i], z2[i], usual, max_stray) }
  claim every i in 0..result {
    any j in 0..count {
      rows[i] == (old rows)[j] and identical(z1[i], (old z1)[j]) and identical(z2[i], (old z2)[j])
    }
  }

  simd512.enable()
  spec given = Given { rows, z1, z2, count, usual, max_stray, rejected }
  var to: Size = 0
  for block in 0..rows.size / lanes {
    invariant given.is_packed(rows, z1, z2, block * lanes, to)

    at = block * lanes
    far = kernels.further_than(z1[at..at + lanes], z2[at..at + lanes], usual, max_stray)
    strays = first_lanes(far, count - at)
    if strays == 0 {
      move_block(edit rows, at, to)
      move_block(edit z1, at, to)
      move_block(edit z2, at, to)
      proof no_strays(given, at, 0, lanes)
      to += lanes
    } else {
      reject_block(rows, at, strays, edit rejected, proof_only(given))
      to = pack_block(edit rows, edit z1, edit z2, at, to, strays, proof_only(given))
    }
  }

  // The padding has moved down too.
  left = to - (rows.size - count)
  proof no_strays(given, count, 0, rows.size - count)
  proof sizes_add_up(given, count)
  prove left == given.near(count).size
  prove every i in 0..left { given.has_sample(rows, z1, z2, i, given.near(count)[i]) }
  prove every row: Size {
    times_at(rows, 0, left, row) + times_rejected(rejected, row)
      == times_at(given.rows, 0, count, row) + times_rejected(given.rejected, row)
  } by {
    times_add_up(given, rows, count, row)
  }

  left
}
