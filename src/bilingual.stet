// Asks whether each speaker keeps their two languages' vowels apart. A band's pooled overlap can't
// say that: children who separate two vowels in different ways look as if they merged them.
import ./ages { Band, Pair }
import ./normalize { Minimum }
import ./study { Normalized }
import ./targets { Target, VowelId }

// Returns the session's pairs that span two languages, and have enough samples to be compared.
pub fn contrasts(session: Normalized, targets: [Target], minimum: Minimum) -> List<Pair> {
  claim every pair in result {
    pair.a.cloud.count >= minimum and pair.b.cloud.count >= minimum
  }

  ages.pairs(ages.pool([session]), minimum).filter(pair => {
    pair.overlap is not none and targets[pair.a.vowel].language != targets[pair.b.vowel].language
  })
}

// How many sessions could compare a pair of vowels, and how many of those keep them apart.
pub data Tally { compared: Int = 0, apart: Int = 0 }

pub fn tally(
  band: Band,
  targets: [Target],
  minimum: Minimum,
  apart_below: F64,
) -> Map<(VowelId, VowelId), Tally> {
  var tallies = Map<(VowelId, VowelId), Tally>()
  for session in band.sessions {
    for pair in contrasts(session, targets, minimum) {
      edit entry = tallies.get_or_insert((pair.a.vowel, pair.b.vowel), Tally {})
      entry.compared += 1
      entry.apart += Int(pair.is_apart(apart_below))
    }
  }

  tallies
}
