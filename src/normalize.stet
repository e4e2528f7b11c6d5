// Estimates one session's scale, and puts its plausible samples on the adult scale.
import ./clouds { Cloud }
import ./grouping { Grouped, Span }
import ./kernels { Point }
import ./medians
import ./reasons { Reason, Rejection }
import ./samples { Run, Samples }
import ./strays
import ./targets { Target, VowelId }

// It takes three points to have a spread in two dimensions.
pub type Minimum = Int where it >= 3, "must be at least 3"

pub data Screening { minimum: Minimum, max_stray: F32 }

// What's kept of one vowel in one session, and where that starts in the outcome's columns.
pub data Kept { vowel: VowelId, start: Size, cloud: Cloud }

pub fn Kept.end(self) -> Int { @start + @cloud.count }

// A scale of 1.3 means that the speaker's resonances are 30% higher than the adult targets. The
// columns have each kept sample's row, and its place and distance in Bark, with gaps between
// vowels.
pub data Outcome {
  scale: F32? = none,
  kept: List<Kept> = [],
  rows: List<Size> = [],
  z1: List<F32> = [],
  z2: List<F32> = [],
  distances: List<F32> = [],
  rejected: List<Rejection>,
}

pub fn Outcome.kept_count(self) -> Int { @kept.sum(vowel => vowel.cloud.count) }

// How a speaker usually says a vowel, in Hz. These are medians, so tracking errors hardly move
// them.
data Usual { vowel: VowelId, span: Span, f1: F32, f2: F32 }

fn usuals_of(grouped: Grouped) -> List<Usual> {
  var found = List<Usual>()
  for slot, span in grouped.spans {
    if slot == samples.implausible or span.count == 0 { continue }
    (start, end) = (span.start, span.padded_end())
    (f1, f2) = medians.of_both(grouped.f1[start..end], grouped.f2[start..end], span.count)
    found.push(Usual { vowel: samples.vowel_in(slot), span, f1, f2 })
  }

  found
}

// Each vowel of either language gives one estimate, against its own target. So the scale doesn't
// depend on which vowels were recorded or how often, and a mispronounced one is outvoted.
fn estimate_scale(usuals: [Usual], targets: [Target]) -> F32 {
  var ratios = usuals.map(usual => {
    target = targets[usual.vowel]
    (usual.f1 / target.f1 * (usual.f2 / target.f2)).sqrt()
  })

  ratios.sort_by(ratio => ratio)
  (ratios[(ratios.size - 1) / 2] + ratios[ratios.size / 2]) / 2.0
}

pub spec fn is_scaled_by(outcome: Outcome, kept: Kept, input: Samples, scale: F32) -> Bool {
  every i in kept.start..kept.start + kept.cloud.count {
    identical(outcome.z1[i], kernels.bark(input.f1[outcome.rows[i]] / scale))
      and identical(outcome.z2[i], kernels.bark(input.f2[outcome.rows[i]] / scale))
  }
}

// The session is the given runs of `input`, which has been screened.
pub fn normalize_session(
  input: Samples,
  runs: [Run],
  targets: [Target],
  screening: Screening,
) -> Outcome {
  // Every kept sample, whatever its language, is divided by the one scale that's reported.
  tested claim every vowel in result.kept {
    result.scale is some(factor) and is_scaled_by(result, vowel, input, factor)
  }

  tested claim result.kept.sum(vowel => vowel.cloud.count) + result.rejected.size
    == runs.sum(run => run.size)

  grouped = Grouped.of(input, runs, targets.size)
  usuals = usuals_of(grouped)
  var rejected = grouped.rows[..grouped.spans[samples.implausible].end()].map(row => {
    Rejection { row, reason: kernels.why_implausible(input.f1[row], input.f2[row]) }
  })

  if usuals.sum(usual => usual.span.count) < screening.minimum {
    for usual in usuals {
      for row in grouped.rows[usual.span.start..usual.span.end()] {
        rejected.push(Rejection { row, reason: :too_few_to_scale })
      }
    }

    return Outcome { rejected }
  }

  scale = estimate_scale(usuals, targets)
  var rows = take grouped.rows, z1 = take grouped.f1, z2 = take grouped.f2
  kernels.scale_to_barks(edit z1, scale)
  kernels.scale_to_barks(edit z2, scale)

  var kept = List<Kept>(), distances = List.filled(rows.size, F32(0))
  for usual in usuals {
    (start, end) = (usual.span.start, usual.span.padded_end())
    count = strays.drop(
      edit rows[start..end],
      edit z1[start..end],
      edit z2[start..end],
      usual.span.count,
      Point.from_hertz(usual.f1 / scale, usual.f2 / scale),
      screening.max_stray,
      edit rejected,
    )

    target = targets[usual.vowel].point()
    kernels.measure_distances(z1[start..end], z2[start..end], target, edit distances[start..end])
    kept_end = start + count
    cloud = Cloud.of(z1[start..kept_end], z2[start..kept_end], distances[start..kept_end])
    kept.push(Kept { vowel: usual.vowel, start, cloud })
  }

  Outcome { scale, kept, rows, z1, z2, distances, rejected }
}
