// Gathers what one speaker's sessions say about each pair of vowels. This is worked out again from
// the sessions' sums, since keeping every session's pairs would take more memory than the sums do.
import ./bilingual { Verdict }
import ./study { Settings }
import ./targets { VowelPair }
import ./visits { Visit }

// What one session says about one pair.
pub data Reading { age: Size, overlap: F64, verdict: Verdict }

// The session has enough samples of both vowels, and they're in two languages.
spec fn compares(session: Visit, pair: VowelPair, settings: Settings) -> Bool {
  vowels = session.vowels
  any j in 0..vowels.size {
    any i in 0..j {
      (vowels[i].vowel, vowels[j].vowel) == pair
        and bilingual.are_comparable(
          vowels[i],
          vowels[j],
          settings.targets,
          settings.screening.minimum,
        )
    }
  }
}

pub spec fn any_compares(sessions: [read Visit], pair: VowelPair, settings: Settings) -> Bool {
  any session in sessions { compares(session, pair, settings) }
}

// Returns the readings of each pair that one speaker's sessions compared, in the sessions' order.
pub fn of(sessions: [read Visit], settings: Settings) -> Map<VowelPair, List<Reading>> {
  claim every vowels: VowelPair {
    result.has(vowels) == any_compares(sessions, vowels, settings)
  }

  var found = Map<VowelPair, List<Reading>>()
  for i, session in sessions {
    invariant every vowels: VowelPair {
      found.has(vowels) == any_compares(sessions[..i], vowels, settings)
    }

    pairs = bilingual.contrasts(session, settings.targets, settings.screening.minimum)
    prove every vowels: VowelPair {
      compares(session, vowels, settings)
        == any pair in pairs { (pair.a.vowel, pair.b.vowel) == vowels }
    }

    for j, pair in pairs {
      invariant every vowels: VowelPair {
        found.has(vowels)
          == (any_compares(sessions[..i], vowels, settings)
            or any each in pairs[..j] { (each.a.vowel, each.b.vowel) == vowels })
      }

      verdict = pair.verdict(settings.thresholds)
      edit history = found.get_or_insert((pair.a.vowel, pair.b.vowel), [])
      history.push(Reading { age: session.age, overlap: pair.overlap, verdict })
    }
  }

  found
}
