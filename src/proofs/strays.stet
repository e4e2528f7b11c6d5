// Ties the vector code to a plain version, which takes one sample at a time.
part of strays

// What `drop` was called with.
spec data Given {
  rows: List<Size>,
  z1: List<F32>,
  z2: List<F32>,
  count: Int,
  usual: Point,
  max_stray: F32,
  rejected: List<Rejection>,
} where 0 <= count <= rows.size and z1.size == rows.size and z2.size == rows.size

spec fn Given.is_stray(self, i: Int) -> Bool {
  0 <= i < @count and is_further(@z1[i], @z2[i], @usual, @max_stray)
}

// The places before `end` that aren't strays.
spec fn Given.near(self, end: Int) -> [Int] {
  claim result.size <= max(end, 0), every i in result { 0 <= i < end and not @is_stray(i) }

  if end <= 0 { return [] }
  if @is_stray(end - 1) { @near(end - 1) } else { @near(end - 1) + [end - 1] }
}

spec fn Given.rejected_by(self, end: Int) -> [Rejection] {
  if end <= 0 { return @rejected }
  if not @is_stray(end - 1) { return @rejected_by(end - 1) }
  @rejected_by(end - 1) + [Rejection { row: @rows[end - 1], reason: :stray }]
}

spec fn Given.marks(self, strays: u16, at: Int) -> Bool {
  at + lanes <= @rows.size and every k in 0..lanes { has_bit(strays, k) == @is_stray(at + k) }
}

spec fn Given.is_unread(self, rows: [Size], at: Size) -> Bool {
  rows.size == @rows.size and every i in at..rows.size { rows[i] == @rows[i] }
}

// Place i has the sample that was given at j.
spec fn Given.has_sample(self, rows: [Size], z1: [F32], z2: [F32], i: Int, j: Int) -> Bool {
  rows.size == @rows.size
    and z1.size == rows.size
    and z2.size == rows.size
    and 0 <= i < rows.size
    and 0 <= j < rows.size
    and rows[i] == @rows[j]
    and identical(z1[i], @z1[j])
    and identical(z2[i], @z2[j])
}

// What's left of the samples before `at` is now before `to`, and the others haven't been touched.
spec fn Given.is_packed(self, rows: [Size], z1: [F32], z2: [F32], at: Int, to: Int) -> Bool {
  0 <= at <= rows.size
    and rows.size == @rows.size
    and z1.size == rows.size
    and z2.size == rows.size
    and to == @near(at).size
    and (every i in 0..to { @has_sample(rows, z1, z2, i, @near(at)[i]) })
    and every i in at..rows.size { @has_sample(rows, z1, z2, i, i) }
}

proof fn no_strays(given: Given, at: Size, from: Int, to: Int) {
  require 0 <= from <= to, every k in from..to { not given.is_stray(at + k) }
  decreases to - from
  claim given.rejected_by(at + to) == given.rejected_by(at + from)
  claim given.near(at + to) == given.near(at + from) + range_list(at + from, at + to)

  if from < to { no_strays(given, at, from, to - 1) }
}

proof fn sizes_add_up(given: Given, end: Size) {
  claim given.near(end).size + given.rejected_by(end).size == end + given.rejected.size
  claim given.near(end).size + range_list(0, end).count(i => given.is_stray(i)) == end
}

proof fn times_add_up(given: Given, rows: [Size], end: Size, row: Int) {
  require end <= given.count, rows.size == given.rows.size
  require every i, j in given.near(end) { rows[i] == given.rows[j] }
  claim times_at(rows, 0, given.near(end).size, row) + times_rejected(given.rejected_by(end), row)
    == times_at(given.rows, 0, end, row) + times_rejected(given.rejected, row)

  if end > 0 { times_add_up(given, rows, end - 1, row) }
}
