// Asks whether each speaker keeps their two languages' vowels apart. A band's pooled overlap can't
// say that: children who separate two vowels in different ways look as if they merged them.
import ./ages { Visit }
import ./clouds
import ./normalize { Minimum }
import ./targets { Target, VowelId }

pub data Side { vowel: VowelId, count: Int }
pub data Contrast { a: Side, b: Side, overlap: F64 }

// Returns the session's pairs that span two languages, and have enough samples to be compared.
pub fn contrasts(visit: Visit, targets: [Target], minimum: Minimum) -> List<Contrast> {
  claim every pair in result { pair.a.count >= minimum and pair.b.count >= minimum }

  shaped = visit.vowels.filter_map(each => {
    some((Side { vowel: each.vowel, count: each.cloud.count }, try each.cloud.shape(minimum)))
  })

  var found = List<Contrast>()
  for i, (a, a_shape) in shaped {
    for (b, b_shape) in shaped[i + 1..] {
      if targets[a.vowel].language == targets[b.vowel].language { continue }
      found.push(Contrast { a, b, overlap: clouds.overlap(a_shape, b_shape) })
    }
  }

  found
}

// What one session says about a pair of vowels. A band is known by its first age.
pub data Verdict { band: Size, a: VowelId, b: VowelId, is_apart: Bool }

pub fn Verdict.of(pair: Contrast, band: Size, apart_below: F64) -> Verdict {
  Verdict {
    band,
    a: pair.a.vowel,
    b: pair.b.vowel,
    is_apart: clouds.is_apart(pair.overlap, apart_below),
  }
}

// How many sessions could compare a pair of vowels, and how many of those keep them apart.
pub data Tally { compared: Int = 0, apart: Int = 0 }

// This is indexed by a band and then by each vowel, and only grows as far as it's used.
pub type Tallies { by_band: List<List<List<Tally>>> }

pub fn Tallies.new() -> Tallies { Tallies { by_band: [] } }

pub fn Tallies.add(edit self, verdict: Verdict) {
  if @by_band.size <= verdict.band { @by_band.grow_to(verdict.band + 1, []) }
  edit band = @by_band[verdict.band]
  if band.size <= verdict.a { band.grow_to(verdict.a + 1, []) }
  edit row = band[verdict.a]
  if row.size <= verdict.b { row.grow_to(verdict.b + 1, Tally {}) }
  row[verdict.b].compared += 1
  row[verdict.b].apart += Int(verdict.is_apart)
}

// Returns the pairs that any of a band's sessions compared.
pub fn Tallies.in_band(self, band: Size) -> List<((VowelId, VowelId), Tally)> {
  var found = List<((VowelId, VowelId), Tally)>()
  rows = @by_band.get(band) else return found
  for a, row in rows {
    for b, tally in row {
      if tally.compared > 0 { found.push(((a, b), tally)) }
    }
  }

  found
}
