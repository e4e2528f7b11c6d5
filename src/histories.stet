// Gathers what one speaker's sessions say about each pair of vowels. This is worked out again from
// the sessions' sums, since keeping every session's pairs would take more memory than the sums do.
import ./ages { Visit }
import ./bilingual { Verdict }
import ./study { Settings }
import ./targets { VowelPair }

// What one session says about one pair.
pub data Reading { age: Size, overlap: F64, verdict: Verdict }

// Returns the readings of each pair that one speaker's sessions compared, in the sessions' order.
pub fn of(sessions: [read Visit], settings: Settings) -> Map<VowelPair, List<Reading>> {
  var found = Map<VowelPair, List<Reading>>()
  for session in sessions {
    for pair in bilingual.contrasts(session, settings.targets, settings.screening.minimum) {
      verdict = pair.verdict(settings.thresholds)
      edit history = found.get_or_insert((pair.a.vowel, pair.b.vowel), [])
      history.push(Reading { age: session.age, overlap: pair.overlap, verdict })
    }
  }

  found
}
