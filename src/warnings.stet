// Warns of input that's reported by the rules, but probably not as the lab meant.
import ./targets { Target }
import ./visits { Visit }

// Returns none if the visit kept samples of several languages, or no samples.
fn only_language(visit: Visit, targets: [Target]) -> Str? {
  first = try visit.vowels.first_where(each => each.cloud.count > 0)
  language = targets[first.vowel].language[..]
  is_alone =
    visit.vowels.all(each => each.cloud.count == 0 or targets[each.vowel].language == language)
  if is_alone { language } else { none }
}

// Counts the speakers who have two one-language visits at one age, in different languages.
fn split_speakers(visits: [Visit], targets: [Target]) -> Size {
  var first_language = Map<(Text, Size), Text>(), split = Set<Text>()
  for visit in visits {
    language = only_language(visit, targets) else continue
    if first_language.get_or_insert((visit.speaker, visit.age), language) != language {
      split.add(visit.speaker)
    }
  }

  split.size
}

// Returns a line for each warning that's called for.
pub fn of(visits: [Visit], targets: [Target]) -> Text {
  var out = ""
  split = split_speakers(visits, targets)
  if split > 0 {
    out.add("Warning: languages at one age are in separate sessions for ")
    out.add("{split.with_noun("speaker", "speakers")}. Give them one session label.\n")
  }

  differing = visits.count(visit => visit.scale_from == :lab_differs)
  if differing > 0 {
    out.add("Warning: rows give different scales in ")
    out.add("{differing.with_noun("session", "sessions")}. See scale_from in sessions.csv.\n")
  }

  out
}
