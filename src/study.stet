// Normalizes every session of a corpus, and accounts for each of its rows.
import parallel
import ./corpus { Corpus }
import ./normalize { Outcome, Screening }
import ./reasons { Rejection }
import ./targets { Target }

pub data Normalized { speaker: Text, label: Text, age: Size, outcome: Outcome }

// `rejected` has every rejection, including the sessions' own, in the input's order.
pub type Study {
  pub readonly row_count: Int,
  pub readonly sessions: List<Normalized>,
  pub readonly rejected: List<Rejection>,
}
  // Kept and rejected samples add up exactly to the input.
  claim kept_in(@sessions) + @rejected.size == @row_count

pub spec fn kept_in(sessions: [Normalized]) -> Int {
  sessions.sum(session => session.outcome.kept.sum(vowel => vowel.cloud.count))
}

pub fn Study.of(input: Corpus, targets: [Target], screening: Screening) -> Study {
  claim result.row_count == input.row_count

  sessions = parallel.map(input.sessions, session => Normalized {
    speaker: session.speaker,
    label: session.label,
    age: session.age,
    outcome: normalize.normalize_session(input.samples, session.runs, targets, screening),
  })

  var rejected = copy input.rejected
  for i, session in sessions {
    invariant kept_in(sessions[..i]) + rejected.size
      == corpus.sample_count(input.sessions[..i]) + input.rejected.size

    rejected.extend(session.outcome.rejected)
  }

  rejected.sort_by_int(rejection => rejection.row)
  Study { row_count: input.row_count, sessions, rejected }
}

pub fn Study.kept_count(self) -> Int {
  claim result + @rejected.size == @row_count

  @sessions.sum(session => session.outcome.kept_count())
}
