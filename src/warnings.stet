// Warns of input that's reported by the rules, but probably not as the lab meant.
import ./targets { Target }
import ./visits { Visit }

// Returns none if the session kept samples of several languages, or no samples.
fn only_language(session: Visit, targets: [Target]) -> Str? {
  first = try session.vowels.first_where(each => each.cloud.count > 0)
  language = targets[first.vowel].language[..]
  is_alone =
    session.vowels.all(each => each.cloud.count == 0 or targets[each.vowel].language == language)
  if is_alone { language } else { none }
}

// Counts the speakers who have two one-language sessions at one age, in different languages.
fn split_speakers(sessions: [Visit], targets: [Target]) -> Size {
  var first_language = Map<(Text, Size), Text>(), split = Set<Text>()
  for session in sessions {
    language = only_language(session, targets) else continue
    if first_language.get_or_insert((session.speaker, session.age), language) != language {
      split.add(session.speaker)
    }
  }

  split.size
}

// Returns a line for each warning that's called for.
pub fn of(sessions: [Visit], targets: [Target]) -> Text {
  var out = ""
  split = split_speakers(sessions, targets)
  if split > 0 {
    out.add("Warning: languages at one age are in separate sessions for ")
    out.add("{split.with_noun("speaker", "speakers")}. Give them one session label.\n")
  }

  differing = sessions.count(session => session.scale_from == :lab_differs)
  if differing > 0 {
    out.add("Warning: rows give different scales in ")
    out.add("{differing.with_noun("session", "sessions")}. See scale_from in sessions.csv.\n")
  }

  out
}
