// Follows each child over time, to see whether a pair of vowels comes apart, and when.
import ./ages { adult_age }
import ./bilingual { Verdict }
import ./histories { Reading }
import ./medians
import ./minimums { MinSpeakers }
import ./study { Settings }
import ./targets { VowelPair }
import ./visits { Visit, by_speaker }

// `separated` holds the age in months from which the pair has stayed apart.
pub type Course = unknown | always_apart | never_apart | separated(Size) | merged

pub table word_for(course: Course) -> Str {
  :unknown      => "unknown"
  :always_apart => "always_apart"
  :never_apart  => "never_apart"
  :separated(_) => "separated"
  :merged       => "merged"
}

spec fn times(history: [Reading], verdict: Verdict) -> Int {
  history.count(each => each.verdict == verdict)
}

// The reading at `last` is overlapping, and all the later ones are unclear up to `end`, and not
// overlapping from there on.
spec fn overlaps_last_at(history: [Reading], last: Int, end: Int) -> Bool {
  history.get(last)?.verdict == some(:overlapping) and every i, each in history {
    if i > last {
      each.verdict is :unclear or (i >= end and each.verdict is :apart)
    }
  }
}

fn Course.of(history: [Reading]) -> Course {
  spec times_apart = times(history, :apart)
  spec times_overlapping = times(history, :overlapping)
  claim (result is :unknown) == (times_apart + times_overlapping < 2)
  claim (result is :always_apart) == (times_apart >= 2 and times_overlapping == 0)
  claim (result is :never_apart) == (times_overlapping >= 2 and times_apart == 0)
  claim if result is :merged {
    any last in 0..history.size { overlaps_last_at(history, last, history.size) }
  }

  claim if result is :separated(age) {
    any i, first in history {
      first.verdict is :apart
        and first.age == age
        and any last in 0..i { overlaps_last_at(history, last, i) }
    }
  }

  apart = history.count(each => each.verdict is :apart)
  if apart + history.count(each => each.verdict is :overlapping) < 2 { return :unknown }
  if apart == 0 { return :never_apart }
  last = history.find_last_where(each => each.verdict is :overlapping) else return :always_apart
  since = history[last..]
  first_apart = since.find_where(each => each.verdict is :apart) else return :merged
  :separated(since[first_apart].age)
}

pub data Child { name: Text, visits: List<read Visit> }

// Returns each speaker's visits before adulthood, by name. They come from `visits.in_order`.
pub fn children(visits: [read Visit]) -> List<Child> {
  by_name = by_speaker(visits.filter(visit => visit.age < adult_age))
  var found = by_name.map((name, own) => Child { name, visits: own })
  found.sort_by(child => child.name[..])
  found
}

pub data Row { vowels: VowelPair, visit_count: Size, course: Course }

// Returns a row for each pair that any of the child's visits compared, in the targets' order.
pub fn Child.rows(self, settings: Settings) -> List<Row> {
  var rows = histories.of(@visits, settings).map((vowels, history) => {
    Row { vowels, visit_count: history.size, course: Course.of(history) }
  })

  rows.sort_by(row => row.vowels)
  rows
}

// One pair's known courses. Each child who separated is there as their age.
type Known {
  always_apart: Size = 0,
  separated: List<F64> = [],
  merged: Size = 0,
  never_apart: Size = 0,
}

fn Known.size(self) -> Int { @always_apart + @separated.size + @merged + @never_apart }

fn Known.add(edit self, course: Course) {
  match course {
    :unknown => {}
    :always_apart => @always_apart += 1
    :separated(age) => @separated.push(F64(age))
    :merged => @merged += 1
    :never_apart => @never_apart += 1
  }
}

pub data Tally {
  vowels: VowelPair,
  always_apart: Size,
  separated: Size,
  merged: Size,
  never_apart: Size,
  median_age: F64?,  // This is none if too few children separated.
}

fn Known.tally(self, vowels: VowelPair, min_speakers: MinSpeakers) -> Tally? {
  claim (result is not none)
    == (@always_apart + @separated.size + @merged + @never_apart >= min_speakers)

  if @size() < min_speakers { return none }
  Tally {
    vowels,
    always_apart: @always_apart,
    separated: @separated.size,
    merged: @merged,
    never_apart: @never_apart,
    median_age: if @separated.size < min_speakers { none } else { medians.of(@separated) },
  }
}

// The children who have been followed so far.
pub type Cohort { by_pair: Map<VowelPair, Known> = Map() }

pub fn Cohort.new() -> Cohort { Cohort {} }

pub fn Cohort.add_child(edit self, rows: [Row]) {
  for row in rows { @by_pair.get_or_insert(row.vowels, Known {}).add(row.course) }
}

// Returns the pairs that have enough known courses, in the targets' order.
pub fn Cohort.tallies(self, min_speakers: MinSpeakers) -> List<Tally> {
  claim every tally in result {
    tally.always_apart + tally.separated + tally.merged + tally.never_apart >= min_speakers
      and (tally.median_age is not none) == (tally.separated >= min_speakers)
  }

  found = @by_pair.filter_map((vowels, known) => known.tally(vowels, min_speakers))
  found.sorted_by(tally => tally.vowels)
}
