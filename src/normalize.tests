const adults: List<Target> = [
  Target { language: "en", vowel: "i", f1: 300.0, f2: 2300.0 },
  Target { language: "en", vowel: "a", f1: 750.0, f2: 1200.0 },
  Target { language: "en", vowel: "u", f1: 320.0, f2: 1100.0 },
  Target { language: "es", vowel: "i", f1: 280.0, f2: 2200.0 },
  Target { language: "es", vowel: "a", f1: 700.0, f2: 1400.0 },
  Target { language: "es", vowel: "u", f1: 320.0, f2: 800.0 },
]

// Adds samples of a vowel whose resonances are `factor` times the adult's.
fn say(edit samples: List<Sample>, vowel: VowelId, factor: F32, times: Int = 3) {
  for _ in 0..times {
    (f1, f2) = (adults[vowel].f1 * factor, adults[vowel].f2 * factor)
    samples.push(Sample { row: samples.size, vowel, f1, f2 })
  }
}

fn every_vowel(factor: F32) -> List<Sample> {
  var samples = List<Sample>()
  for vowel in 0..adults.size { say(edit samples, vowel, factor) }
  samples
}

fn outcome_of(samples: [Sample], minimum: Minimum = 3) -> Outcome {
  normalize_session(samples, adults, Screening { minimum, max_stray: 2.5 })
}

fn Outcome.has_scale(self, expected: F32) -> Bool {
  @scale is some(scale) and (scale - expected).abs() < 0.00001
}

type Percent = Int where 70 <= it <= 200

test "a voice of any size lands on the adult targets" (percent: Percent) {
  outcome = outcome_of(every_vowel(F32(percent) / 100.0))
  expect outcome.has_scale(F32(percent) / 100.0)
  expect outcome.kept_count() == 18
  expect outcome.kept.all(vowel => vowel.distances.all(distance => distance < 0.0001))
}

test "a difference between the languages isn't scaled away" {
  var samples = List<Sample>()
  for vowel in 0..6 {
    say(edit samples, vowel, if vowel < 3 { 1.2 } else { 1.4 })
  }

  outcome = outcome_of(samples)
  expect outcome.has_scale(1.3)
  for kept in outcome.kept {
    expect (kept.z2[0] < adults[kept.vowel].point().z2) == (kept.vowel < 3)
    expect kept.distances[0] > 0.4
  }
}

test "a vowel that's said often and unlike the adult's is kept, and doesn't move the scale" {
  var samples = every_vowel(1.3).filter(sample => sample.vowel != 0)
  for row in 100..200 {
    samples.push(Sample { row, vowel: 0, f1: 975.0, f2: 1560.0 })
  }

  outcome = outcome_of(samples)
  expect outcome.has_scale(1.3)
  expect outcome.rejected.is_empty()
  expect outcome.kept[0].distances.all(distance => distance > 5.0)
}

test "tracking errors are rejected, and don't move the scale" {
  var samples = every_vowel(1.3)
  samples.push(Sample { row: 100, vowel: 0, f1: 0.0, f2: 2990.0 })
  samples.push(Sample { row: 101, vowel: 5, f1: 416.0, f2: 3200.0 })  // F3 was taken for F2.
  outcome = outcome_of(samples)
  expect outcome.has_scale(1.3)
  expect outcome.rejected
    == [Rejection { row: 100, reason: :f1_out_of_range }, Rejection { row: 101, reason: :stray }]
}

test "a session needs the minimum of plausible samples to get a scale" {
  var samples = every_vowel(1.3)
  say(edit samples, 0, 9.0, times: 1)
  expect outcome_of(samples, minimum: 18).kept_count() == 18

  outcome = outcome_of(samples, minimum: 19)
  expect outcome.scale is none and outcome.kept.is_empty()
  expect outcome.rejected.count(rejection => rejection.reason is :too_few_to_scale) == 18
}

type AnyVowel = Int where 0 <= it < 6
type Hertz = Int where 0 <= it <= 5500

test "each sample is kept or rejected, once" (extras: List<(AnyVowel, Hertz, Hertz)>) {
  var samples = every_vowel(1.0)
  for extra in extras {
    samples.push(Sample { row: samples.size, vowel: extra.0, f1: F32(extra.1), f2: F32(extra.2) })
  }

  outcome = outcome_of(samples)
  var rows = outcome.rejected.map(rejection => rejection.row)
  for kept in outcome.kept { rows.append(kept.samples.map(sample => sample.row)) }
  expect rows.sorted() == samples.map(sample => sample.row)
}
