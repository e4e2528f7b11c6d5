// Terms and lemmas for the steps of `normalize_session`.
part of normalize

spec fn times_said(usuals: [Usual], rows: [Size], row: Int) -> Int {
  usuals.sum(usual => times_at(rows, usual.span.start, usual.span.count, row))
}

spec fn are_in_order(usuals: [Usual]) -> Bool {
  every j in 0..usuals.size {
    every i in 0..j { usuals[i].span.limit() <= usuals[j].span.start }
  }
}

// The usuals have all the plausible samples of the slots before `end`.
spec fn covers(usuals: [Usual], grouped: Grouped, end: Int) -> Bool {
  require 0 <= end <= grouped.spans.size

  spans = grouped.spans[min(1, end)..end]
  are_in_order(usuals)
    and (every usual in usuals {
      usual.vowel + 1 < end and usual.span == grouped.spans[usual.vowel + 1]
    })
    and usuals.sum(usual => usual.span.count) == spans.sum(span => span.count)
    and every row: Size {
      times_said(usuals, grouped.rows, row)
        == spans.sum(span => times_at(grouped.rows, span.start, span.count, row))
    }
}

spec fn are_placed(
  input: Samples,
  vowel: VowelId,
  scale: F32,
  rows: [Size],
  z1: [F32],
  z2: [F32],
  start: Size,
  count: Int,
) -> Bool {
  start + count <= rows.size
    and z1.size == rows.size
    and z2.size == rows.size
    and every i in start..start + count { is_placed(input, rows[i], vowel, scale, z1[i], z2[i]) }
}

spec fn is_same<T: Exact>(a: [T], b: [T], from: Int, to: Int) -> Bool {
  a.size == b.size and every i in max(from, 0)..min(to, a.size) { identical(a[i], b[i]) }
}

proof fn stays_kept(kept: [Kept], rows: [Size], earlier: [Size], done: Int, row: Int) {
  require is_same(rows, earlier, 0, done),
    every each in kept { each.start + each.cloud.count <= done }
  claim times_kept(kept, rows, row) == times_kept(kept, earlier, row)
}

proof fn is_counted(kept: [Kept], rows: [Size], vowel: Kept, i: Int) {
  require any each in kept { identical(each, vowel) }
  require vowel.start <= i < vowel.start + vowel.cloud.count <= rows.size
  claim times_kept(kept, rows, rows[i]) > 0
}
