// Sorts visits into age bands, and compares the vowels within a band.
import ./clouds { Cloud, Shape }
import ./minimums { Minimums }
import ./targets { VowelId }
import ./visits { Summed, Visit }

pub const adult_age = 18 * 12

pub type BandWidth = Int where 1 <= it <= adult_age

// The kept samples of one vowel, from a band's visits.
pub data Group { vowel: VowelId, speakers: Size, cloud: Cloud }

spec fn Group.reaches(self, minimums: Minimums) -> Bool {
  @cloud.count >= minimums.samples and @speakers >= minimums.speakers
}

pub fn Group.shape(self, minimums: Minimums) -> Shape? {
  claim (result is not none) == @reaches(minimums)
  claim result is none or identical(result, @cloud.shape(minimums.samples))

  if @speakers < minimums.speakers { none } else { @cloud.shape(minimums.samples) }
}

spec fn samples_of(vowels: [Summed], vowel: VowelId) -> Int {
  vowels.sum(each => if each.vowel == vowel { each.cloud.count } else { 0 })
}

spec fn has_kept(vowels: [Summed], vowel: VowelId) -> Bool {
  any each in vowels { each.vowel == vowel and each.cloud.count != 0 }
}

// Each speaker who has a kept sample of the vowel, once.
spec fn speakers_of(visits: [read Visit], vowel: VowelId) -> [Text] {
  last = visits.last() else return []
  earlier = speakers_of(visits[..visits.size - 1], vowel)
  is_new = has_kept(last.vowels, vowel) and not earlier.has(last.speaker)
  if is_new { earlier + [last.speaker] } else { earlier }
}

// Returns a group for each vowel that has a kept sample, in the targets' order.
fn pool(visits: [read Visit]) -> List<Group> {
  // The count that's held against the minimum is the number of samples that these visits kept.
  claim every group in result {
    group.cloud.count == visits.sum(visit => samples_of(visit.vowels, group.vowel))
  }

  claim every group in result { group.speakers == speakers_of(visits, group.vowel).size }

  // No vowel that they kept is left out, and none is listed twice.
  claim every vowel: VowelId {
    visits.sum(visit => samples_of(visit.vowels, vowel)) == 0
      or any group in result { group.vowel == vowel }
  }

  claim every j in 0..result.size {
    every i in 0..j { result[i].vowel < result[j].vowel }
  }

  var found = Map<VowelId, (Cloud, Set<Text>)>()
  for i, visit in visits {
    invariant every vowel: VowelId {
      (found.get(vowel)?.0.count else 0) == visits[..i].sum(each => samples_of(each.vowels, vowel))
    }

    invariant every vowel: VowelId {
      (found.get(vowel)?.1.keys() else []) == speakers_of(visits[..i], vowel)
    }

    for j, kept in visit.vowels {
      invariant every vowel: VowelId {
        (found.get(vowel)?.0.count else 0)
          == visits[..i].sum(each => samples_of(each.vowels, vowel))
            + samples_of(visit.vowels[..j], vowel)
      }

      invariant every vowel: VowelId {
        (found.get(vowel)?.1.keys() else [])
          == speakers_of(visits[..i + Int(has_kept(visit.vowels[..j], vowel))], vowel)
      }

      if kept.cloud.count == 0 { continue }
      edit entry = found.get_or_insert(kept.vowel, (Cloud(), Set()))
      entry.0.add(kept.cloud)
      entry.1.add(visit.speaker)
    }
  }

  groups = found.map((vowel, entry) => Group { vowel, speakers: entry.1.size, cloud: entry.0 })
  groups.sorted_by(group => group.vowel)
}

// The overlap is none if it's withheld, because a side has too few samples or speakers.
pub data Pair { a: Group, b: Group, overlap: F64? }

fn overlap_of(a: Group, b: Group, minimums: Minimums) -> F64? {
  clouds.overlap(try a.shape(minimums), try b.shape(minimums))
}

// The pair is of these two groups, and any overlap that it has is theirs.
spec fn Pair.is_of(self, a: Group, b: Group, minimums: Minimums) -> Bool {
  identical(@a, a)
    and identical(@b, b)
    and if @overlap is some(overlap) {
      a.shape(minimums) is some(first)
        and b.shape(minimums) is some(second)
        and identical(overlap, clouds.overlap(first, second))
    }
}

spec fn has_pair(found: [Pair], a: Group, b: Group, minimums: Minimums) -> Bool {
  any pair in found { pair.is_of(a, b, minimums) }
}

pub fn pairs(groups: [Group], minimums: Minimums) -> List<Pair> {
  // It has every two of the groups, and no room for anything else.
  claim every i in 0..groups.size {
    every j in i + 1..groups.size { has_pair(result, groups[i], groups[j], minimums) }
  }

  claim 2 * result.size == groups.size * (groups.size - 1)
  claim every pair in result {
    (pair.overlap is not none) == (pair.a.reaches(minimums) and pair.b.reaches(minimums))
  }

  var found = List<Pair>()
  for i, a in groups {
    invariant 2 * found.size == i * (2 * groups.size - i - 1)

    for j in i + 1..groups.size {
      // It has all the earlier groups' pairs, and this group's so far.
      invariant every first in 0..i {
        every second in first + 1..groups.size {
          has_pair(found, groups[first], groups[second], minimums)
        }
      }

      b = groups[j]
      found.push(Pair { a, b, overlap: overlap_of(a, b, minimums) })
    }
  }

  found
}

pub data Band { start: Size, label: Text, visits: List<read Visit>, groups: List<Group> }

// Returns the first age in an age's band.
fn band_start(age: Size, width: BandWidth) -> Size {
  if age >= adult_age { adult_age } else { age - age % width }
}

// The unit keeps a spreadsheet from reading a label such as 6-11 as a date.
fn band_label(age: Size, width: BandWidth) -> Text {
  if age >= adult_age { return "adult" }
  first = band_start(age, width)
  "{first}-{min(first + width, adult_age) - 1}mo"
}

// Returns the bands that have a kept sample, youngest first. The visits come from
// `visits.in_order`.
pub fn bands(visits: [read Visit], width: BandWidth) -> List<Band> {
  var found = List<Band>()
  for visit in visits {
    if visit.vowels.all(kept => kept.cloud.count == 0) { continue }
    start = band_start(visit.age, width)
    if found.last()?.start != start {
      found.push(Band { start, label: band_label(start, width), visits: [], groups: [] })
    }

    found[found.size - 1].visits.push(visit)
  }

  found.parallel_each((_, edit band) => { band.groups = pool(band.visits) })
  found
}

test "bands start at multiples of their width, and adults have one of their own" {
  expect [0, 35, 36, 47].map(age => band_label(age, 12))
    == ["0-11mo", "24-35mo", "36-47mo", "36-47mo"]
  expect [215, 216, 900].map(age => band_label(age, 100)) == ["200-215mo", "adult", "adult"]
}
