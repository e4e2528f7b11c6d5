// Asks whether each speaker keeps their two languages' vowels apart. A band's pooled overlap can't
// say that: children who separate two vowels in different ways look as if they merged them.
import ./clouds { Difference }
import ./minimums { MinSamples }
import ./targets { Target, VowelId }
import ./visits { Summed, Visit }

pub data Side { vowel: VowelId, count: Int }
pub data Contrast { a: Side, b: Side, overlap: F64, difference: Difference }

pub type Verdict = apart | overlapping | unclear
pub data Thresholds { apart_below: F64, significance: F64 }

// A handful of samples often has a low overlap by chance, so that alone isn't enough to be apart.
pub fn Contrast.verdict(self, thresholds: Thresholds) -> Verdict {
  claim (result is :overlapping) == not (@overlap < thresholds.apart_below)
  claim (result is :apart)
    == (@overlap < thresholds.apart_below and @difference.p < thresholds.significance)

  if not clouds.is_apart(@overlap, thresholds.apart_below) { return :overlapping }
  if @difference.p < thresholds.significance { :apart } else { :unclear }
}

fn Side.of(summed: Summed) -> Side { Side { vowel: summed.vowel, count: summed.cloud.count } }

// They're in two languages, and each has enough samples.
pub spec fn are_comparable(a: Summed, b: Summed, targets: [Target], minimum: MinSamples) -> Bool {
  a.cloud.count >= minimum
    and b.cloud.count >= minimum
    and targets.get(a.vowel) is some(first)
    and targets.get(b.vowel) is some(second)
    and first.language != second.language
}

// The pair's vowels, counts and statistics are all those of these two clouds.
spec fn Contrast.is_of(self, a: Summed, b: Summed, minimum: MinSamples) -> Bool {
  @a == Side { vowel: a.vowel, count: a.cloud.count }
    and @b == Side { vowel: b.vowel, count: b.cloud.count }
    and a.cloud.shape(minimum) is some(first)
    and b.cloud.shape(minimum) is some(second)
    and identical(@overlap, clouds.overlap(first, second))
    and identical(@difference, clouds.difference(first, second))
}

spec fn covers(
  pairs: [Contrast],
  a: Summed,
  b: Summed,
  targets: [Target],
  minimum: MinSamples,
) -> Bool {
  not are_comparable(a, b, targets, minimum) or any pair in pairs { pair.is_of(a, b, minimum) }
}

spec fn are_sound(
  pairs: [Contrast],
  vowels: [Summed],
  targets: [Target],
  minimum: MinSamples,
) -> Bool {
  every pair in pairs {
    any j in 0..vowels.size {
      any i in 0..j {
        are_comparable(vowels[i], vowels[j], targets, minimum)
          and pair.is_of(vowels[i], vowels[j], minimum)
      }
    }
  }
}

// Returns the session's pairs that span two languages, and have enough samples to be compared.
pub fn contrasts(visit: Visit, targets: [Target], minimum: MinSamples) -> List<Contrast> {
  spec vowels = visit.vowels
  claim every pair in result { pair.a.count >= minimum and pair.b.count >= minimum }

  // It has every comparable pair of the session's vowels, and nothing else.
  claim every i in 0..vowels.size {
    every j in i + 1..vowels.size { covers(result, vowels[i], vowels[j], targets, minimum) }
  }

  claim are_sound(result, vowels, targets, minimum)

  shapes = visit.vowels.map(each => each.cloud.shape(minimum))
  var found = List<Contrast>()
  for i, a in visit.vowels {
    a_shape = shapes[i] else continue
    for j in i + 1..shapes.size {
      invariant are_sound(found, vowels, targets, minimum)
      invariant every first in 0..i {
        every second in first + 1..vowels.size {
          covers(found, vowels[first], vowels[second], targets, minimum)
        }
      }

      invariant every second in i + 1..j { covers(found, a, vowels[second], targets, minimum) }

      b = visit.vowels[j]
      b_shape = shapes[j] else continue
      if targets[a.vowel].language == targets[b.vowel].language { continue }
      found.push(Contrast {
        a: Side.of(a),
        b: Side.of(b),
        overlap: clouds.overlap(a_shape, b_shape),
        difference: clouds.difference(a_shape, b_shape),
      })
    }
  }

  found
}
