// The scales that a lab measured for itself, and gave beside its samples.
import ./reasons { Reason }

pub inline fn is_in_range(scale: F64) -> Bool { (0.5 <= scale) & (scale <= 3.0) }

// Returns none for an empty cell.
pub fn read_cell(cell: [u8]) -> F32? {
  if cell.is_empty() { return none }

  // An F32 would round 3.0000001 into the range.
  scale = cell.to_float() else fail Reason.bad_scale
  if not is_in_range(scale) { fail Reason.bad_scale }
  F32(scale)
}

// Vector code holds this for an empty cell.
pub const blank: F32 = 0.0
