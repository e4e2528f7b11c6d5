// Gathers what one speaker's visits say about each pair of vowels. This is worked out again from
// the visits' sums, since keeping every visit's pairs would take more memory than the sums do.
import ./bilingual { Verdict }
import ./study { Settings }
import ./targets { VowelPair }
import ./visits { Visit }

// What one visit says about one pair.
pub data Reading { age: Size, overlap: F64, verdict: Verdict }

// The visit has enough samples of both vowels, and they're in two languages.
spec fn compares(visit: Visit, pair: VowelPair, settings: Settings) -> Bool {
  vowels = visit.vowels
  any j in 0..vowels.size {
    any i in 0..j {
      (vowels[i].vowel, vowels[j].vowel) == pair
        and bilingual.are_comparable(
          vowels[i],
          vowels[j],
          settings.targets,
          settings.screening.minimum,
        )
    }
  }
}

pub spec fn any_compares(visits: [read Visit], pair: VowelPair, settings: Settings) -> Bool {
  any visit in visits { compares(visit, pair, settings) }
}

// Returns the readings of each pair that one speaker's visits compared, in the visits' order.
pub fn of(visits: [read Visit], settings: Settings) -> Map<VowelPair, List<Reading>> {
  claim every vowels: VowelPair { result.has(vowels) == any_compares(visits, vowels, settings) }

  var found = Map<VowelPair, List<Reading>>()
  for i, visit in visits {
    invariant every vowels: VowelPair {
      found.has(vowels) == any_compares(visits[..i], vowels, settings)
    }

    pairs = bilingual.contrasts(visit, settings.targets, settings.screening.minimum)
    prove every vowels: VowelPair {
      compares(visit, vowels, settings)
        == any pair in pairs { (pair.a.vowel, pair.b.vowel) == vowels }
    }

    for j, pair in pairs {
      invariant every vowels: VowelPair {
        found.has(vowels)
          == (any_compares(visits[..i], vowels, settings)
            or any each in pairs[..j] { (each.a.vowel, each.b.vowel) == vowels })
      }

      verdict = pair.verdict(settings.thresholds)
      edit history = found.get_or_insert((pair.a.vowel, pair.b.vowel), [])
      history.push(Reading { age: visit.age, overlap: pair.overlap, verdict })
    }
  }

  found
}
