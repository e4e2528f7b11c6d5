// Sorts sessions into age bands, and compares the vowels within a band.
import ./clouds { Cloud }
import ./corpus { Session }
import ./normalize { Minimum, Outcome }
import ./targets { VowelId }

const adult_age = 18 * 12

pub type BandWidth = Int where 1 <= it <= adult_age

// All that's remembered of a session: the sums for each of its vowels, in the targets' order.
pub data Visit { speaker: Text, age: Size, vowels: List<Summed> }
pub data Summed { vowel: VowelId, cloud: Cloud }

pub fn Visit.of(session: Session, outcome: Outcome) -> Visit {
  claim result.vowels.sum(each => each.cloud.count) == outcome.kept.sum(each => each.cloud.count)

  vowels = List.filled_by(outcome.kept.size, i => Summed {
    vowel: outcome.kept[i].vowel,
    cloud: outcome.kept[i].cloud,
  })

  Visit { speaker: session.speaker, age: session.age, vowels }
}

// The kept samples of one vowel, from a band's sessions.
pub data Group { vowel: VowelId, speakers: Size, cloud: Cloud }

// Returns a group for each vowel that has a kept sample, in the targets' order.
fn pool(sessions: [read Visit]) -> List<Group> {
  var found = Map<VowelId, (Cloud, Set<Size>)>(), speakers = Map<Text, Size>()
  for session in sessions {
    speaker = speakers.get_or_insert(session.speaker, speakers.size)
    for kept in session.vowels {
      if kept.cloud.count == 0 { continue }
      edit entry = found.get_or_insert(kept.vowel, (Cloud(), Set()))
      entry.0.add(kept.cloud)
      entry.1.add(speaker)
    }
  }

  groups = found.map((vowel, entry) => Group { vowel, speakers: entry.1.size, cloud: entry.0 })
  groups.sorted_by(group => group.vowel)
}

// The overlap is none if it's withheld, because a side has too few samples.
pub data Pair { a: Group, b: Group, overlap: F64? }

fn overlap_of(a: Group, b: Group, minimum: Minimum) -> F64? {
  clouds.overlap(try a.cloud.shape(minimum), try b.cloud.shape(minimum))
}

pub fn pairs(groups: [Group], minimum: Minimum) -> List<Pair> {
  claim 2 * result.size == groups.size * (groups.size - 1)
  claim every pair in result {
    (pair.overlap is not none) == (pair.a.cloud.count >= minimum and pair.b.cloud.count >= minimum)
  }

  var found = List<Pair>()
  for i, a in groups {
    invariant 2 * found.size == i * (2 * groups.size - i - 1)

    for b in groups[i + 1..] {
      found.push(Pair { a, b, overlap: overlap_of(a, b, minimum) })
    }
  }

  found
}

pub data Band { start: Size, label: Text, sessions: List<read Visit>, groups: List<Group> }

// Returns the first age in an age's band.
pub fn band_start(age: Size, width: BandWidth) -> Size {
  if age >= adult_age { adult_age } else { age - age % width }
}

// The unit keeps a spreadsheet from reading a label such as 6-11 as a date.
fn band_label(age: Size, width: BandWidth) -> Text {
  if age >= adult_age { return "adult" }
  first = band_start(age, width)
  "{first}-{min(first + width, adult_age) - 1}mo"
}

// Returns the bands that have a kept sample, youngest first.
pub fn bands(sessions: [Visit], width: BandWidth) -> List<Band> {
  var found = List<Band>()
  for i in List.filled_by(sessions.size, i => i).sorted_by(i => sessions[i].age) {
    if sessions[i].vowels.all(kept => kept.cloud.count == 0) { continue }
    start = band_start(sessions[i].age, width)
    if found.last()?.start != start {
      found.push(Band { start, label: band_label(start, width), sessions: [], groups: [] })
    }

    found[found.size - 1].sessions.push(sessions[i])
  }

  found.parallel_each((_, edit band) => { band.groups = pool(band.sessions) })
  found
}

test "bands start at multiples of their width, and adults have one of their own" {
  expect [0, 35, 36, 47].map(age => band_label(age, 12))
    == ["0-11mo", "24-35mo", "36-47mo", "36-47mo"]
  expect [215, 216, 900].map(age => band_label(age, 100)) == ["200-215mo", "adult", "adult"]
}
