const adults: List<Target> = [
  Target { language: "en", vowel: "i", f1: 300.0, f2: 2300.0 },
  Target { language: "en", vowel: "a", f1: 750.0, f2: 1200.0 },
  Target { language: "en", vowel: "u", f1: 320.0, f2: 1100.0 },
  Target { language: "es", vowel: "i", f1: 280.0, f2: 2200.0 },
  Target { language: "es", vowel: "a", f1: 700.0, f2: 1400.0 },
  Target { language: "es", vowel: "u", f1: 320.0, f2: 800.0 },
]

// Adds samples of a vowel whose resonances are `factor` times the adult's.
fn say(edit said: Samples, vowel: VowelId, factor: F32, times: Int = 3) {
  for _ in 0..times {
    (f1, f2) = (adults[vowel].f1 * factor, adults[vowel].f2 * factor)
    said.push(vowel, f1, f2)
  }
}

fn every_vowel(factor: F32) -> Samples {
  var said = Samples {}
  for vowel in 0..adults.size { say(edit said, vowel, factor) }
  said
}

fn outcome_of(take said: Samples, minimum: MinSamples = 3) -> Outcome {
  said.screen()
  runs = [Run { start: 0, size: said.slots.size }]
  normalize_session(said, runs, none, adults, Screening { minimum, max_stray: 2.5 })
}

fn Outcome.distances_of(self, kept: Kept) -> [F32] { @distances[kept.start..kept.end()] }

fn Outcome.has_scale(self, expected: F32) -> Bool {
  @scale is some(scale) and (scale - expected).abs() < 0.00001
}

type Percent = Int where 70 <= it <= 200

test "a voice of any size lands on the adult targets" (percent: Percent) {
  outcome = outcome_of(every_vowel(F32(percent) / 100.0))
  expect outcome.has_scale(F32(percent) / 100.0)
  expect outcome.kept_count() == 18
  expect outcome.kept.all(vowel => outcome.distances_of(vowel).all(distance => distance < 0.0001))
}

test "a difference between the languages isn't scaled away" {
  var said = Samples {}
  for vowel in 0..6 {
    say(edit said, vowel, if vowel < 3 { 1.2 } else { 1.4 })
  }

  outcome = outcome_of(said)
  expect outcome.has_scale(1.3)
  for kept in outcome.kept {
    expect (outcome.z2[kept.start] < adults[kept.vowel].point().z2) == (kept.vowel < 3)
    expect outcome.distances_of(kept)[0] > 0.4
  }
}

test "a vowel that's said often and unlike the adult's is kept, and doesn't move the scale" {
  var said = Samples {}
  for vowel in 1..adults.size { say(edit said, vowel, 1.3) }
  for _ in 0..100 { said.push(0, 975.0, 1560.0) }
  outcome = outcome_of(said)
  expect outcome.has_scale(1.3)
  expect outcome.rejected.is_empty()
  expect outcome.distances_of(outcome.kept[0]).all(distance => distance > 5.0)
}

test "tracking errors are rejected, and don't move the scale" {
  var said = every_vowel(1.3)
  said.push(0, 0.0, 2990.0)
  said.push(5, 416.0, 3200.0)  // F3 was taken for F2.
  outcome = outcome_of(said)
  expect outcome.has_scale(1.3)
  expect outcome.rejected
    == [Rejection { row: 18, reason: :f1_out_of_range }, Rejection { row: 19, reason: :stray }]
}

test "a tracking error that's a vowel's only sample doesn't move the scale" {
  var said = Samples {}
  say(edit said, 0, 1.3, times: 100)
  said.push(5, 1040.0, 3200.0)  // F2 and F3 were taken for F1 and F2.
  expect outcome_of(said, minimum: 20).has_scale(1.3)
}

test "a session needs the minimum of plausible samples to get a scale" {
  var said = every_vowel(1.3)
  say(edit said, 0, 9.0, times: 1)
  expect outcome_of(said, minimum: 18).kept_count() == 18

  outcome = outcome_of(said, minimum: 19)
  expect outcome.scale is none and outcome.kept.is_empty()
  expect outcome.rejected.count(rejection => rejection.reason is :too_few_to_scale) == 18
}

type AnyVowel = Int where 0 <= it < 6
type Hertz = Int where 0 <= it <= 5500

test "each sample is kept or rejected, once" (extras: List<(AnyVowel, Hertz, Hertz)>) {
  var said = every_vowel(1.0)
  for extra in extras { said.push(extra.0, F32(extra.1), F32(extra.2)) }

  outcome = outcome_of(said)
  var rows = outcome.rejected.map(rejection => rejection.row)
  for kept in outcome.kept { rows.extend(outcome.rows[kept.start..kept.end()]) }
  expect rows.sorted() == List.filled_by(said.slots.size, row => row)
}

type Sayings = List<AnyVowel> where 4 <= it.size <= 12

test "one tracking error never moves the scale of four good samples or more" (
  good: Sayings,
  f1: Hertz,
  f2: Hertz,
) {
  var said = Samples {}
  vowel_count = each(1, 2, 6)
  for vowel in good { say(edit said, vowel % vowel_count, 1.3, times: 1) }
  said.push(each(0..6), F32(f1), F32(f2))
  expect outcome_of(said).has_scale(1.3)
}
