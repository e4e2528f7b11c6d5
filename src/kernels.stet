// The arithmetic that's done for every sample. Each loop runs over whole columns of 32-bit floats
// with no branches, so that it compiles to vector instructions: eight samples at a time with AVX2,
// and sixteen with AVX-512.
import masks
import cpu/simd512
import ./reasons { Reason }

// The number of samples that vector code takes at a time.
pub const lanes = 16

// These limits are in Hz, and are wide enough for a large man and for an infant.
const min_f1: F32 = 150.0
const max_f1: F32 = 2000.0
const min_f2: F32 = 400.0
const max_f2: F32 = 5000.0

// Each test says what's right and not what's wrong, so that a NaN fails it.
inline fn is_f1(hertz: F32) -> Bool { (min_f1 <= hertz) & (hertz <= max_f1) }
inline fn is_f2(hertz: F32) -> Bool { (min_f2 <= hertz) & (hertz <= max_f2) }

pub inline fn is_plausible(f1: F32, f2: F32) -> Bool { is_f1(f1) & is_f2(f2) & (f1 < f2) }

pub fn why_implausible(f1: F32, f2: F32) -> Reason {
  require not is_plausible(f1, f2)

  if not is_f1(f1) { return :f1_out_of_range }
  if not is_f2(f2) { :f2_out_of_range } else { :formants_crossed }
}

// Gives `mark` to the measurements that no vocal tract could have made.
pub simd fn screen(f1: [F32], f2: [F32], edit marks: [u32], mark: u32) {
  require f1.size == marks.size, f2.size == marks.size

  simd512.enable()
  for i in 0..marks.size {
    marks[i] = if is_plausible(f1[i], f2[i]) { marks[i] } else { mark }
  }
}

// This is Traunmüller's (1990) formula, without his corrections for the ends of the scale.
pub inline fn bark(hertz: F32) -> F32 { 26.81 * hertz / (1960.0 + hertz) - 0.53 }

// Brings a speaker's frequencies down to adult size, and converts them from Hz to Bark.
pub simd fn scale_to_barks(edit values: [F32], scale: F32) {
  claim every i in 0..values.size { identical(values[i], bark((old values)[i] / scale)) }

  simd512.enable()
  for i in 0..values.size { values[i] = bark(values[i] / scale) }
}

// A place in the vowel space: F1 and F2, in Bark.
pub data Point { z1: F32, z2: F32 }

pub fn Point.from_hertz(f1: F32, f2: F32) -> Point { Point { z1: bark(f1), z2: bark(f2) } }

inline fn distance(z1: F32, z2: F32, to: Point) -> F32 {
  (d1, d2) = (z1 - to.z1, z2 - to.z2)
  (d1 * d1 + d2 * d2).sqrt()
}

pub spec fn is_further(z1: F32, z2: F32, center: Point, limit: F32) -> Bool {
  opaque
  distance(z1, z2, center) > limit
}

// Returns a bit for each of a block's samples that's further than `limit` from the center.
pub inline fn further_than(z1: [F32], z2: [F32], center: Point, limit: F32) -> u16 {
  require z1.size == lanes, z2.size == lanes

  claim every k in 0..lanes {
    has_bit(result, k) == is_further(z1[k], z2[k], center, limit)
  }

  masks.bitmask_x16(k => distance(z1[k], z2[k], center) > limit)
}

pub simd fn measure_distances(z1: [F32], z2: [F32], to: Point, edit lengths: [F32]) {
  require z1.size == lengths.size, z2.size == lengths.size

  simd512.enable()
  for i in 0..lengths.size { lengths[i] = distance(z1[i], z2[i], to) }
}
