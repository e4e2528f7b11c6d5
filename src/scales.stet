// The scales that a lab measured for itself, and gave beside its samples.
import sorted
import ./reasons { Reason }

pub inline fn is_in_range(scale: F64) -> Bool { (0.5 <= scale) & (scale <= 3.0) }

// Returns none for an empty cell.
pub fn read_cell(cell: [u8]) -> F32? {
  if cell.is_empty() { return none }

  // An F32 would round 3.0000001 into the range.
  scale = cell.to_float() else fail Reason.bad_scale
  if not is_in_range(scale) { fail Reason.bad_scale }
  F32(scale)
}

// Vector code holds this for an empty cell.
pub const blank: F32 = 0.0

// Where a session's scale comes from, as sessions.csv words it.
pub type Origin = estimate | lab | lab_differs

// The scales that one session's rows gave. They're usually all the same, so the first is only
// counted.
pub type Measured { first: F32 = blank, repeats: Size = 0, others: List<F32> = [] }
  claim if @repeats == 0 { @first == blank and @others.is_empty() } else { is_in_range(@first) }
  claim every other in @others { is_in_range(other) }
  claim @others.is_empty() or @others[0] != @first

spec fn Measured.has(self, scale: F32) -> Bool {
  (@repeats > 0 and @first == scale) or any other in @others { other == scale }
}

pub fn Measured.new() -> Measured { Measured {} }

// Takes a scale, or `blank`, for each of some rows.
pub fn Measured.add(edit self, cells: [F32]) {
  claim every scale: F32 {
    @has(scale)
      == ((old self).has(scale) or any cell in cells { cell == scale and 0.5 <= cell <= 3.0 })
  }

  // This is the usual case, and takes only vector instructions.
  if cells.count(scale => scale == @first) == cells.size {
    if @repeats > 0 { @repeats += cells.size }
    return
  }

  for i, scale in cells {
    invariant every each: F32 {
      @has(each)
        == ((old self).has(each) or any cell in cells[..i] { cell == each and 0.5 <= cell <= 3.0 })
    }

    if not is_in_range(scale) { continue }
    if @repeats == 0 { @first = scale }
    if scale == @first { @repeats += 1 } else { @others.push(scale) }
  }
}

pub fn Measured.extend(edit self, more: Measured) {
  claim every scale: F32 { @has(scale) == ((old self).has(scale) or more.has(scale)) }

  if @repeats == 0 { @first = more.first }
  if more.first == @first {
    @repeats += more.repeats
  } else {
    @others.grow_by(more.repeats, more.first)
  }

  @others.extend(more.others)
  prove if more.repeats > 0 and more.first != @first { @others[old @others.size] == more.first }
}

pub fn Measured.origin(self) -> Origin {
  claim (result is :estimate) == every scale: F32 { not @has(scale) }
  claim (result is :lab_differs) == any a: F32 {
    @has(a) and any b: F32 { @has(b) and a != b }
  }

  if @repeats == 0 { :estimate } else if @others.is_empty() { :lab } else { :lab_differs }
}

// Of an even number, this is the lower of the middle two, so it's always one that the lab gave.
pub fn Measured.median(self) -> F32? {
  claim if result is some(chosen) {
    @has(chosen)
  } else {
    every scale: F32 { not @has(scale) }
  }

  if @repeats == 0 { return none }
  if @repeats > @others.size { return @first }

  // Positive floats are in the same order as their bits.
  var all = List.filled(@repeats, @first.bits()) + @others.map(scale => scale.bits())
  middle = (all.size - 1) / 2
  sorted.select_nth(edit all, middle, (a, b) => a < b)
  F32.from_bits(all[middle])
}
