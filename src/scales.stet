// The scales that a lab measured for itself, and gave beside its samples.
import sorted
import ./reasons { Reason }

pub inline fn is_in_range(scale: F64) -> Bool { (0.5 <= scale) & (scale <= 3.0) }

// Returns none for an empty cell.
pub fn read_cell(cell: [u8]) -> F32? {
  if cell.is_empty() { return none }

  // An F32 would round 3.0000001 into the range.
  scale = cell.to_float() else fail Reason.bad_scale
  if not is_in_range(scale) { fail Reason.bad_scale }
  F32(scale)
}

// Vector code holds this for an empty cell.
pub const blank: F32 = 0.0

// The scales that one session's rows gave. They're usually all the same, so the first is only
// counted.
pub type Measured { first: F32 = blank, repeats: Size = 0, others: List<F32> = [] }

pub fn Measured.new() -> Measured { Measured {} }

// Takes a scale, or `blank`, for each of some rows.
pub fn Measured.add(edit self, cells: [F32]) {
  // This is the usual case, and takes only vector instructions.
  if cells.count(scale => scale == @first) == cells.size {
    if @repeats > 0 { @repeats += cells.size }
    return
  }

  for scale in cells {
    if not is_in_range(scale) { continue }
    if @repeats == 0 { @first = scale }
    if scale == @first { @repeats += 1 } else { @others.push(scale) }
  }
}

pub fn Measured.extend(edit self, more: Measured) {
  if @repeats == 0 { @first = more.first }
  if more.first == @first {
    @repeats += more.repeats
  } else {
    @others.grow_by(more.repeats, more.first)
  }

  @others.extend(more.others)
}

// Of an even number, this is the lower of the middle two, so it's always one that the lab gave.
pub fn Measured.median(self) -> F32? {
  if @repeats == 0 { return none }
  if @repeats > @others.size { return @first }
  var all = List.filled(@repeats, @first) + @others
  middle = (all.size - 1) / 2
  sorted.select_nth(edit all, middle, (a, b) => a < b)
  all[middle]
}
