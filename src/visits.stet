// A visit is all that's remembered of a session once its samples have been reported.
import ./clouds { Cloud }
import ./normalize { Outcome }
import ./scales { Origin }
import ./sessions { ExactAge, Session }
import ./targets { VowelId }

// It has the sums for each of the session's vowels, in the targets' order.
pub data Visit {
  speaker: Text,
  label: Text,
  age: Size,
  exact_age: ExactAge,
  scale_from: Origin? = none,  // This is none if the session got no scale.
  vowels: List<Summed>,
}

pub data Summed { vowel: VowelId, cloud: Cloud }

pub fn Visit.of(session: Session, outcome: Outcome) -> Visit {
  claim result.vowels.sum(each => each.cloud.count) == outcome.kept.sum(each => each.cloud.count)
  claim result.vowels.size == outcome.kept.size
  claim every i, kept in outcome.kept {
    result.vowels[i].vowel == kept.vowel and identical(result.vowels[i].cloud, kept.cloud)
  }

  vowels = List.filled_by(outcome.kept.size, i => Summed {
    vowel: outcome.kept[i].vowel,
    cloud: outcome.kept[i].cloud,
  })

  Visit {
    speaker: session.speaker,
    label: session.label,
    age: session.age,
    exact_age: session.exact_age,
    scale_from: if outcome.scale is none { none } else { session.measured.origin() },
    vowels,
  }
}

spec fn comes_before(a: Visit, b: Visit) -> Bool {
  (a.age, a.exact_age, a.label, a.speaker) < (b.age, b.exact_age, b.label, b.speaker)
}

// Puts each speaker's visits in order of time. No two visits tie, so the file's order can't
// change a result, even by how a sum is rounded.
pub fn in_order(visits: [Visit]) -> List<read Visit> {
  claim is_permutation(result, visits)
  claim every i in 1..result.size { not comes_before(result[i], result[i - 1]) }

  // No label puts a visit after an older one.
  claim every j in 0..result.size {
    every i in 0..j {
      result[i].age < result[j].age
        or (result[i].age == result[j].age and result[i].exact_age <= result[j].exact_age)
    }
  }

  var ordered = List<read Visit>()
  for visit in visits { ordered.push(visit) }
  ordered.sort_by(visit => (visit.age, visit.exact_age, visit.label[..], visit.speaker[..]))
  ordered
}

pub proof fn file_order_is_ignored(visits: [Visit], shuffled: [Visit]) {
  require is_permutation(visits, shuffled)
  require visits.all_distinct(each => (each.age, each.label, each.speaker))
  claim identical(in_order(visits), in_order(shuffled))

  permutation_sorted(in_order(shuffled), in_order(visits), (a, b) => comes_before(a, b))
}

pub fn by_speaker(visits: [read Visit]) -> Map<Text, List<read Visit>> {
  claim every visit in visits { result.has(visit.speaker) }
  claim every name, own in result {
    identical(own, visits.filter(visit => visit.speaker == name))
  }

  visits.group_by(visit => visit.speaker)
}

test "sessions go by age, and then by their labels' bytes" {
  expected: List<(Size, Text, Text)> = [
    (9, "z", "ana"),
    (10, "", "ana"),
    (10, "Z", "ana"),
    (10, "v10", "ana"),
    (10, "v2", "ana"),
    (10, "v2", "ben"),
    (10, "é", "ana"),
  ]

  var visits = expected.map(((age, label, speaker)) => Visit {
    speaker,
    label,
    age,
    exact_age: F64(age),
    vowels: [],
  })

  visits.swap(each(0..7), each(0..7))
  expect in_order(visits).map(visit => (visit.age, visit.label, visit.speaker)) == expected
}
