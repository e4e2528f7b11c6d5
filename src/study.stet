// Normalizes every session of a corpus, and accounts for each of its rows.
import parallel
import ./corpus { Corpus }
import ./normalize { Outcome, Screening }
import ./reasons { Rejection }
import ./targets { Target }

pub data Normalized { speaker: Text, label: Text, age: Size, outcome: Outcome }

// `rejected` has every rejection, including the sessions' own, in the input's order.
pub type Study {
  pub readonly row_count: Int,
  pub readonly sessions: List<Normalized>,
  pub readonly rejected: List<Rejection>,
}

pub fn Study.of(input: Corpus, targets: [Target], screening: Screening) -> Study {
  sessions = parallel.map(input.sessions, session => Normalized {
    speaker: session.speaker,
    label: session.label,
    age: session.age,
    outcome: normalize.normalize_session(session.samples, targets, screening),
  })

  var rejected = copy input.rejected
  for session in sessions { rejected.extend(session.outcome.rejected) }
  rejected.sort_by_int(rejection => rejection.row)
  Study { row_count: input.row_count, sessions, rejected }
}

pub fn Study.kept_count(self) -> Int { @sessions.sum(session => session.outcome.kept_count()) }
