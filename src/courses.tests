import ./bilingual { Verdict }

// Each letter is a verdict's first, and its position is the age.
fn course_of(verdicts: Str) -> Course {
  Course.of(List.filled_by(verdicts.size, age => {
    verdict = Verdict.all.first_where(it => it.name[0] == verdicts[age]) else panic("no verdict")
    Reading { age, overlap: 0.0, verdict }
  }))
}

test "a course goes by the clear verdicts, and needs two of them" {
  expect course_of(each("", "a", "o", "uu", "uau", "ou")) == :unknown
  expect course_of(each("aa", "uauau")) == :always_apart
  expect course_of(each("oo", "uouou")) == :never_apart
  expect course_of(each("ao", "aou", "oao", "aaaao")) == :merged
}

test "a pair separates at the first apart verdict after the last overlapping one" {
  expect course_of(each("oa", "oaa", "oau")) == :separated(1)
  expect course_of(each("aoa", "oua", "uoaa")) == :separated(2)
  expect course_of("oaouaa") == :separated(4)
}
