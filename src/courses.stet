// Follows each child over time, to see whether a pair of vowels comes apart, and when.
import ./ages { Visit, adult_age }
import ./histories { Reading }
import ./study { Settings }
import ./targets { VowelPair }

// `separated` holds the age in months from which the pair has stayed apart.
pub type Course = unknown | always_apart | never_apart | separated(Size) | merged

pub table word_for(course: Course) -> Str {
  :unknown      => "unknown"
  :always_apart => "always_apart"
  :never_apart  => "never_apart"
  :separated(_) => "separated"
  :merged       => "merged"
}

fn Course.of(history: [Reading]) -> Course {
  apart = history.count(each => each.verdict is :apart)
  if apart + history.count(each => each.verdict is :overlapping) < 2 { return :unknown }
  if apart == 0 { return :never_apart }
  last = history.find_last_where(each => each.verdict is :overlapping) else return :always_apart
  since = history[last..]
  first_apart = since.find_where(each => each.verdict is :apart) else return :merged
  :separated(since[first_apart].age)
}

pub data Child { name: Text, sessions: List<read Visit> }

// Returns each speaker's sessions before adulthood, by name. They come from `ages.in_order`.
pub fn children(sessions: [read Visit]) -> List<Child> {
  by_name = sessions.filter(session => session.age < adult_age).group_by(session => session.speaker)
  var found = by_name.map((name, own) => Child { name, sessions: own })
  found.sort_by(child => child.name[..])
  found
}

pub data Row { vowels: VowelPair, sessions: Size, course: Course }

// Returns a row for each pair that any of the child's sessions compared, in the targets' order.
pub fn Child.rows(self, settings: Settings) -> List<Row> {
  var rows = histories.of(@sessions, settings).map((vowels, history) => {
    Row { vowels, sessions: history.size, course: Course.of(history) }
  })

  rows.sort_by(row => row.vowels)
  rows
}
