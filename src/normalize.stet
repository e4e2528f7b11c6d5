// Screens one session's samples, estimates its scale, and puts what's left on the adult scale.
import ./kernels { Point }
import ./medians
import ./reasons { Reason, Rejection }
import ./targets { Target, VowelId }

// It takes three points to have a spread in two dimensions.
pub type Minimum = Int where it >= 3, "must be at least 3"

pub data Screening { minimum: Minimum, max_stray: F32 }

// One measurement, in Hz, and the row of the input that it came from, counting from 0.
pub data Sample { row: Int, vowel: VowelId, f1: F32, f2: F32 }

// What's kept of one vowel in one session. The other lists have an item for each sample, in Bark.
pub data Kept {
  vowel: VowelId,
  samples: List<Sample>,
  z1: List<F32>,
  z2: List<F32>,
  distances: List<F32>,
}

// A scale of 1.3 means that the speaker's resonances are 30% higher than the adult targets.
pub data Outcome { scale: F32?, kept: List<Kept>, rejected: List<Rejection> }

pub fn Outcome.kept_count(self) -> Int { @kept.sum(vowel => vowel.samples.size) }

pub fn reject_all(samples: [Sample], reason: Reason) -> List<Rejection> {
  samples.map(sample => Rejection { row: sample.row, reason })
}

// Returns the samples that have no fault, and adds the others to `rejected`.
fn sift(samples: [Sample], faults: [Reason?], edit rejected: List<Rejection>) -> List<Sample> {
  require faults.size == samples.size

  claim result.size + rejected.size == samples.size + old rejected.size

  var passed = List<Sample>()
  passed.reserve(samples.size)
  for i, sample in samples {
    if faults[i] is some(reason) {
      rejected.push(Rejection { row: sample.row, reason })
    } else {
      passed.push(sample)
    }
  }

  passed
}

fn f1_column(samples: [Sample]) -> List<F32> { samples.map(sample => sample.f1) }
fn f2_column(samples: [Sample]) -> List<F32> { samples.map(sample => sample.f2) }

// How a speaker usually says a vowel, in Hz. These are medians, so tracking errors hardly move
// them.
data Usual { vowel: VowelId, f1: F32, f2: F32 }

fn Usual.of(run: [Sample]) -> Usual {
  padding = List.filled(run.size.round_up(kernels.lanes) - run.size, F32.infinity())
  (f1, f2) = medians.of_both(f1_column(run) + padding, f2_column(run) + padding, run.size)
  Usual { vowel: run[0].vowel, f1, f2 }
}

// Each vowel of either language gives one estimate, against its own target. So the scale doesn't
// depend on which vowels were recorded or how often, and a mispronounced one is outvoted.
fn estimate_scale(usuals: [Usual], targets: [Target]) -> F32 {
  var ratios = usuals.map(usual => {
    target = targets[usual.vowel]
    (usual.f1 / target.f1 * (usual.f2 / target.f2)).sqrt()
  })

  ratios.sort_by(ratio => ratio)
  (ratios[(ratios.size - 1) / 2] + ratios[ratios.size / 2]) / 2.0
}

// A tracker that picks the wrong resonance lands far from the speaker's other samples of the vowel.
// The adult target is left out of this on purpose: the distance from it is what's being studied.
fn find_strays(run: [Sample], usual: Usual, scale: F32, max_stray: F32) -> List<Reason?> {
  z1 = kernels.scaled_barks(f1_column(run), scale)
  z2 = kernels.scaled_barks(f2_column(run), scale)
  distances = kernels.distances(z1, z2, Point.from_hertz(usual.f1 / scale, usual.f2 / scale))
  distances.map(distance => if distance > max_stray { some(Reason.stray) } else { none })
}

pub spec fn is_scaled_by(kept: Kept, scale: F32) -> Bool {
  kept.z1.size == kept.samples.size
    and kept.z2.size == kept.samples.size
    and every i in 0..kept.samples.size {
      identical(kept.z1[i], kernels.bark(kept.samples[i].f1 / scale))
        and identical(kept.z2[i], kernels.bark(kept.samples[i].f2 / scale))
    }
}

fn measure(vowel: VowelId, take samples: List<Sample>, scale: F32, target: Target) -> Kept {
  claim identical(result.samples, old samples)
  claim is_scaled_by(result, scale)

  z1 = kernels.scaled_barks(f1_column(samples), scale)
  z2 = kernels.scaled_barks(f2_column(samples), scale)
  distances = kernels.distances(z1, z2, target.point())
  Kept { vowel, samples, z1, z2, distances }
}

pub fn normalize_session(samples: [Sample], targets: [Target], screening: Screening) -> Outcome {
  // Every kept sample, whatever its language, is divided by the one scale that's reported.
  claim every vowel in result.kept { result.scale is some(factor) and is_scaled_by(vowel, factor) }
  claim result.kept.sum(vowel => vowel.samples.size) + result.rejected.size == samples.size

  var rejected = List<Rejection>()
  faults = kernels.screen(f1_column(samples), f2_column(samples))
  var plausible = sift(samples, faults.map(kernels.reason_for), edit rejected)
  if plausible.size < screening.minimum {
    rejected.append(reject_all(plausible, :too_few_to_scale))
    return Outcome { scale: none, kept: [], rejected }
  }

  plausible.sort_by_int(sample => sample.vowel)
  runs = plausible.chunks_by(sample => sample.vowel)
  usuals = runs.map(run => Usual.of(run))
  scale = estimate_scale(usuals, targets)

  var kept = List<Kept>()
  for i, run in runs {
    invariant kept.sum(vowel => vowel.samples.size)
        + rejected.size
        + runs[i..].sum(each => each.size)
      == samples.size

    usual = usuals[i]
    steady = sift(run, find_strays(run, usual, scale, screening.max_stray), edit rejected)
    kept.push(measure(usual.vowel, steady, scale, targets[usual.vowel]))
  }

  Outcome { scale, kept, rejected }
}
