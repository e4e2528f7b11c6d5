// The arithmetic that's done for every sample. Each loop runs over whole columns of 32-bit floats
// with no branches, so that it compiles to vector instructions: eight samples at a time with AVX2.
import ./reasons { Reason }

// The number of samples that vector code takes at a time.
pub const lanes = 16

// These limits are in Hz, and are wide enough for a large man and for an infant.
const min_f1: F32 = 150.0
const max_f1: F32 = 2000.0
const min_f2: F32 = 400.0
const max_f2: F32 = 5000.0

// A set of the bits below. Lanes can compute bits side by side, where a Reason takes branches.
pub type Faults = u32

const f1_bit: Faults = 1
const f2_bit: Faults = 2
const crossed_bit: Faults = 4

// Each test says what's right and not what's wrong, so that a NaN fails it.
pub inline fn faults_of(f1: F32, f2: F32) -> Faults {
  f1_fault: Faults = if (min_f1 <= f1) & (f1 <= max_f1) { 0 } else { f1_bit }
  f2_fault: Faults = if (min_f2 <= f2) & (f2 <= max_f2) { 0 } else { f2_bit }
  order_fault: Faults = if f1 < f2 { 0 } else { crossed_bit }
  f1_fault | f2_fault | order_fault
}

pub fn reason_for(faults: Faults) -> Reason? {
  if faults == 0 { return none }
  if (faults & f1_bit) != 0 { return :f1_out_of_range }
  if (faults & f2_bit) != 0 { :f2_out_of_range } else { :formants_crossed }
}

// Finds the measurements that no vocal tract could have made.
pub simd fn screen(f1: [F32], f2: [F32]) -> List<Faults> {
  require f1.size == f2.size

  var faults = List.filled(f1.size, Faults(0))
  for i in 0..f1.size { faults[i] = faults_of(f1[i], f2[i]) }
  faults
}

// This is Traunmüller's (1990) formula, without his corrections for the ends of the scale.
pub inline fn bark(hertz: F32) -> F32 { 26.81 * hertz / (1960.0 + hertz) - 0.53 }

// Brings a speaker's frequencies down to adult size, and converts them to Bark.
pub simd fn scaled_barks(hertz: [F32], scale: F32) -> List<F32> {
  claim result.size == hertz.size
  claim every i in 0..hertz.size { identical(result[i], bark(hertz[i] / scale)) }

  var barks = List.filled(hertz.size, F32(0))
  for i in 0..hertz.size { barks[i] = bark(hertz[i] / scale) }
  barks
}

// A place in the vowel space: F1 and F2, in Bark.
pub data Point { z1: F32, z2: F32 }

pub fn Point.from_hertz(f1: F32, f2: F32) -> Point { Point { z1: bark(f1), z2: bark(f2) } }

pub simd fn distances(z1: [F32], z2: [F32], to: Point) -> List<F32> {
  require z1.size == z2.size

  var lengths = List.filled(z1.size, F32(0))
  for i in 0..z1.size {
    (d1, d2) = (z1[i] - to.z1, z2[i] - to.z2)
    lengths[i] = (d1 * d1 + d2 * d2).sqrt()
  }

  lengths
}
