// Sorts sessions into age bands, and compares the vowels within a band or a session.
import ./clouds { Cloud }
import ./normalize { Minimum }
import ./study { Normalized }
import ./targets { VowelId }

const adult_age = 18 * 12

pub type BandWidth = Int where 1 <= it <= adult_age

// The kept samples of one vowel, from one session or many.
pub data Group { vowel: VowelId, speakers: Size, cloud: Cloud }

// Returns a group for each vowel that has a kept sample, in the targets' order.
pub fn pool(sessions: [read Normalized]) -> List<Group> {
  var found = Map<VowelId, (Cloud, Set<Text>)>()
  for session in sessions {
    for kept in session.outcome.kept {
      if kept.cloud.count == 0 { continue }
      edit entry = found.get_or_insert(kept.vowel, (Cloud(), Set()))
      entry.0.add(kept.cloud)
      entry.1.add(session.speaker)
    }
  }

  groups = found.map((vowel, entry) => Group { vowel, speakers: entry.1.size, cloud: entry.0 })
  groups.sorted_by(group => group.vowel)
}

// The overlap is none if it's withheld, because a side has too few samples.
pub data Pair { a: Group, b: Group, overlap: F64? }

pub fn Pair.is_apart(self, apart_below: F64) -> Bool {
  @overlap is some(overlap) and overlap < apart_below
}

fn overlap_of(a: Group, b: Group, minimum: Minimum) -> F64? {
  clouds.overlap(try a.cloud.shape(minimum), try b.cloud.shape(minimum))
}

pub fn pairs(groups: [Group], minimum: Minimum) -> List<Pair> {
  claim 2 * result.size == groups.size * (groups.size - 1)
  claim every pair in result {
    (pair.overlap is not none) == (pair.a.cloud.count >= minimum and pair.b.cloud.count >= minimum)
  }

  var found = List<Pair>()
  for i, a in groups {
    invariant 2 * found.size == i * (2 * groups.size - i - 1)

    for b in groups[i + 1..] {
      found.push(Pair { a, b, overlap: overlap_of(a, b, minimum) })
    }
  }

  found
}

pub data Band { label: Text, sessions: List<read Normalized>, groups: List<Group> }

// The unit keeps a spreadsheet from reading a label such as 6-11 as a date.
fn band_label(age: Size, width: BandWidth) -> Text {
  if age >= adult_age { return "adult" }
  first = age - age % width
  "{first}-{min(first + width, adult_age) - 1}mo"
}

// Returns the bands that have a kept sample, youngest first.
pub fn bands(sessions: [Normalized], width: BandWidth) -> List<Band> {
  var found = List<Band>()
  for i in List.filled_by(sessions.size, i => i).sorted_by(i => sessions[i].age) {
    if sessions[i].outcome.kept_count() == 0 { continue }
    label = band_label(sessions[i].age, width)
    if found.last()?.label != label { found.push(Band { label, sessions: [], groups: [] }) }
    found[found.size - 1].sessions.push(sessions[i])
  }

  for edit band in found { band.groups = pool(band.sessions) }
  found
}

test "bands start at multiples of their width, and adults have one of their own" {
  expect [0, 35, 36, 47].map(age => band_label(age, 12))
    == ["0-11mo", "24-35mo", "36-47mo", "36-47mo"]
  expect [215, 216, 900].map(age => band_label(age, 100)) == ["200-215mo", "adult", "adult"]
}
