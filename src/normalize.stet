// Estimates one session's scale, unless the lab measured it, and puts its plausible samples on the
// adult scale.
import ./clouds { Cloud }
import ./grouping { Grouped, Span, are_apart, count_in_slot, times_at }
import ./kernels { Point }
import ./medians
import ./minimums { MinSamples }
import ./reasons { Reason, Rejection, times_rejected }
import ./samples { Run, Samples, times_in }
import ./strays
import ./targets { Target, VowelId }

part proofs/normalize

pub data Screening { minimum: MinSamples, max_stray: F32 }

// What's kept of one vowel in one session, and where that starts in the outcome's columns.
pub data Kept { vowel: VowelId, start: Size, cloud: Cloud }

pub fn Kept.end(self) -> Int { @start + @cloud.count }

// A scale of 1.3 means that the speaker's resonances are 30% higher than the adult targets. The
// columns have each kept sample's row, and its place and distance in Bark, with gaps between
// vowels.
pub data Outcome {
  scale: F32? = none,
  kept: List<Kept> = [],
  rows: List<Size> = [],
  z1: List<F32> = [],
  z2: List<F32> = [],
  distances: List<F32> = [],
  rejected: List<Rejection>,
}

pub fn Outcome.kept_count(self) -> Int { @kept.sum(vowel => vowel.cloud.count) }

pub spec fn times_kept(kept: [Kept], rows: [Size], row: Int) -> Int {
  kept.sum(vowel => times_at(rows, vowel.start, vowel.cloud.count, row))
}

// How a speaker usually says a vowel, in Hz. These are medians, so tracking errors hardly move
// them.
data Usual { vowel: VowelId, span: Span, f1: F32, f2: F32 }

fn usuals_of(grouped: Grouped) -> List<Usual> {
  proved require grouped.spans.size > 0, are_apart(grouped.spans, grouped.rows.size)
  claim covers(result, grouped, grouped.spans.size)

  var found = List<Usual>()
  for slot, span in grouped.spans {
    invariant covers(found, grouped, slot)

    if slot == samples.implausible or span.count == 0 { continue }
    (start, end) = (span.start, span.padded_end())
    (f1, f2) = medians.of_both(grouped.f1[start..end], grouped.f2[start..end], span.count)
    found.push(Usual { vowel: samples.vowel_in(slot), span, f1, f2 })
  }

  found
}

// It takes this many samples for their median to withstand a tracking error.
const most_votes = 3

// Each vowel of either language gives one estimate, against its own target, and has a vote for each
// of its first few samples. So one that's mispronounced is outvoted however often it was said, and
// so is one whose only sample was mistracked.
fn estimate_scale(usuals: [Usual], targets: [Target]) -> F32 {
  var ratios = List<F64>()
  for usual in usuals {
    target = targets[usual.vowel]
    ratio = (usual.f1 / target.f1 * (usual.f2 / target.f2)).sqrt()
    ratios.grow_by(min(usual.span.count, most_votes), ratio)
  }

  F32(medians.of(ratios))
}

// Each of the vowel's kept samples is a row of `runs` that was said as that vowel, and is placed
// by that row's frequencies over `scale`.
pub spec fn is_scaled_by(
  outcome: Outcome,
  kept: Kept,
  input: Samples,
  runs: [Run],
  scale: F32,
) -> Bool {
  every i in kept.start..kept.start + kept.cloud.count {
    outcome.rows.get(i) is some(row)
      and times_in(runs, row) > 0
      and outcome.z1.get(i) is some(z1)
      and outcome.z2.get(i) is some(z2)
      and is_placed(input, row, kept.vowel, scale, z1, z2)
  }
}

spec fn is_placed(input: Samples, row: Size, vowel: VowelId, scale: F32, z1: F32, z2: F32) -> Bool {
  row < input.slots.size
    and row < input.f1.size
    and row < input.f2.size
    and input.slots[row] == vowel + 1
    and identical(z1, kernels.bark(input.f1[row] / scale))
    and identical(z2, kernels.bark(input.f2[row] / scale))
}

// The vowel's sums are those of its own kept samples.
spec fn is_summed(kept: Kept, z1: [F32], z2: [F32], distances: [F32]) -> Bool {
  (start, end) = (kept.start, kept.start + kept.cloud.count)
  start <= end <= z1.size
    and z2.size == z1.size
    and distances.size == z1.size
    and identical(kept.cloud, Cloud.of(z1[start..end], z2[start..end], distances[start..end]))
}

// The session is the given runs of `input`, which has been screened.
pub fn normalize_session(
  input: Samples,
  runs: [Run],
  measured: F32?,
  targets: [Target],
  screening: Screening,
) -> Outcome {
  // Every kept sample, whatever its language, is divided by the one scale that's reported.
  claim every vowel in result.kept {
    result.scale is some(factor) and is_scaled_by(result, vowel, input, runs, factor)
  }

  claim every each in result.kept { is_summed(each, result.z1, result.z2, result.distances) }

  // It has the lab's scale if there is one, and else has a scale if enough samples are plausible.
  claim if measured is not none {
    identical(result.scale, measured)
      and every each in result.rejected { each.reason is not :too_few_to_scale }
  } else {
    (result.scale is not none)
      == (runs.sum(run => run.size) - count_in_slot(input, runs, samples.implausible)
        >= screening.minimum)
  }

  // Each of the session's rows is kept or rejected, once, and no other row is either.
  claim every row: Size {
    times_kept(result.kept, result.rows, row) + times_rejected(result.rejected, row)
      == times_in(runs, row)
  }

  claim result.kept.sum(vowel => vowel.cloud.count) + result.rejected.size
    == runs.sum(run => run.size)

  grouped = Grouped.of(input, runs, targets.size)
  usuals = usuals_of(grouped)
  implausible = grouped.spans[samples.implausible]
  var rejected = grouped.rows[implausible.start..implausible.end()].map(row => {
    Rejection { row, reason: kernels.why_implausible(input.f1[row], input.f2[row]) }
  })

  prove every row: Size {
    times_said(usuals, grouped.rows, row) + times_rejected(rejected, row) == times_in(runs, row)
  }

  if measured is none and usuals.sum(usual => usual.span.count) < screening.minimum {
    reject_as_too_few(grouped.rows, usuals, edit rejected)
    return Outcome { rejected }
  }

  scale = measured else estimate_scale(usuals, targets)
  outcome =
    place_samples(grouped, usuals, scale, targets, screening.max_stray, rejected, proof_only(input))
  prove every vowel in outcome.kept { is_scaled_by(outcome, vowel, input, runs, scale) } by {
    prove every i in vowel.start..vowel.start + vowel.cloud.count {
      times_in(runs, outcome.rows[i]) > 0
    } by {
      is_counted(outcome.kept, outcome.rows, vowel, i)
    }
  }

  outcome
}

fn reject_as_too_few(rows: [Size], usuals: [Usual], edit rejected: List<Rejection>) {
  claim rejected.size == old rejected.size + usuals.sum(usual => usual.span.count)
  claim every row: Size {
    times_rejected(rejected, row)
      == times_rejected(old rejected, row) + times_said(usuals, rows, row)
  }

  for usual in usuals {
    said = rows[usual.span.start..usual.span.end()]
    rejected.append(said.map(row => Rejection { row, reason: :too_few_to_scale }))
  }
}

// Scales the samples, adds the strays to `rejected`, and measures the rest.
fn place_samples(
  take grouped: Grouped,
  usuals: [Usual],
  scale: F32,
  targets: [Target],
  max_stray: F32,
  take rejected: List<Rejection>,
  input: ProofOnly<Samples>,
) -> Outcome {
  proved require are_in_order(usuals)
  proved require every usual in usuals { grouped.has_samples(usual.span, usual.vowel + 1, input) }
  claim result.scale is some(factor) and identical(factor, scale)
  claim strays.adds_only_strays(old rejected, result.rejected)
  claim every each in result.kept {
    are_placed(
      input, each.vowel, scale, result.rows, result.z1, result.z2, each.start, each.cloud.count,
    )
  }

  claim result.kept.sum(vowel => vowel.cloud.count) + result.rejected.size
    == usuals.sum(usual => usual.span.count) + old rejected.size
  claim every row: Size {
    times_kept(result.kept, result.rows, row) + times_rejected(result.rejected, row)
      == times_said(usuals, (old grouped).rows, row) + times_rejected(old rejected, row)
  }

  claim every each in result.kept { is_summed(each, result.z1, result.z2, result.distances) }

  var rows = take grouped.rows, z1 = take grouped.f1, z2 = take grouped.f2
  kernels.scale_to_barks(edit z1, scale)
  kernels.scale_to_barks(edit z2, scale)
  spec (all_rows, all_z1, all_z2) = (rows, z1, z2)
  prove every usual in usuals {
    are_placed(input, usual.vowel, scale, rows, z1, z2, usual.span.start, usual.span.count)
  }

  var kept = List<Kept>(), distances = List.filled(rows.size, F32(0))
  spec var done = 0
  for i, usual in usuals {
    invariant 0 <= done <= rows.size, every j in i..usuals.size { done <= usuals[j].span.start }
    invariant is_same(rows, all_rows, done, rows.size),
      is_same(z1, all_z1, done, z1.size),
      is_same(z2, all_z2, done, z2.size)

    // The vowels so far lie before this one's span, so their places and sums stay right.
    invariant every each in kept { each.start + each.cloud.count <= done }
    invariant every each in kept { is_summed(each, z1, z2, distances) }
    invariant every each in kept {
      are_placed(input, each.vowel, scale, rows, z1, z2, each.start, each.cloud.count)
    }

    invariant kept.sum(each => each.cloud.count) + rejected.size
      == usuals[..i].sum(each => each.span.count) + old rejected.size
    invariant every row: Size {
      times_kept(kept, rows, row) + times_rejected(rejected, row)
        == times_said(usuals[..i], all_rows, row) + times_rejected(old rejected, row)
    }

    (start, end) = (usual.span.start, usual.span.padded_end())
    spec (rows_before, z1_before, z2_before, rejected_before) = (rows, z1, z2, rejected)
    count = strays.drop(
      edit rows[start..end],
      edit z1[start..end],
      edit z2[start..end],
      usual.span.count,
      Point.from_hertz(usual.f1 / scale, usual.f2 / scale),
      max_stray,
      edit rejected,
    )

    prove is_same(rows, rows_before, 0, done),
      is_same(z1, z1_before, 0, done),
      is_same(z2, z2_before, 0, done)
    prove every row: Size {
      times_at(rows, start, count, row) + times_rejected(rejected, row)
        == times_at(all_rows, start, usual.span.count, row) + times_rejected(rejected_before, row)
    }

    prove every row: Size {
      times_kept(kept, rows, row) == times_kept(kept, rows_before, row)
    } by {
      stays_kept(kept, rows, rows_before, done, row)
    }

    target = targets[usual.vowel].point()
    kernels.measure_distances(z1[start..end], z2[start..end], target, edit distances[start..end])
    kept_end = start + count
    cloud = Cloud.of(z1[start..kept_end], z2[start..kept_end], distances[start..kept_end])
    kept.push(Kept { vowel: usual.vowel, start, cloud })
    spec done = end
  }

  Outcome { scale, kept, rows, z1, z2, distances, rejected }
}
