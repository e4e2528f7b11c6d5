// Normalizes sessions, and accounts for each of their rows. A few sessions are taken at a time, and
// their lines of the reports are written out at once, so only their sums need to be remembered.
import ./ages { BandWidth }
import ./bilingual { Thresholds }
import ./corpus { Corpus, times_filed }
import ./kept_lines { Buffer }
import ./minimums { MinSpeakers, Minimums }
import ./normalize { Kept, Outcome, Screening, times_kept }
import ./reasons { Reason, Rejection, times_rejected }
import ./row_writer { Labels }
import ./samples
import ./sessions { Session, SessionKey }
import ./tables { Lines }
import ./targets { Target }
import ./visits { Visit }

part proofs/study

pub data Settings {
  targets: List<Target>,
  vowel_labels: List<Labels>,
  screening: Screening,
  band_months: BandWidth,
  thresholds: Thresholds,
  min_speakers: MinSpeakers,
}

pub fn Settings.minimums(self) -> Minimums {
  Minimums { samples: @screening.minimum, speakers: @min_speakers }
}

pub type Study {
  pub readonly row_count: Size = 0,
  pub readonly visits: List<Visit> = [],
  // The number of rows that rejected.csv lists, in all and for each Reason.
  pub readonly rejected_count: Int = 0,
  pub readonly by_reason: List<Int> = List.filled(Reason.all.size, 0),
  // These wait until the rest of their corpus is done, since they're listed in the input's order.
  unlisted: List<Rejection> = [],
  // Each session has a visit, or else is counted as having no samples.
  pub readonly session_keys: ProofOnly<List<SessionKey>> = proof_only([]),
  without_samples: ProofOnly<Count> = proof_only(Count { value: 0 }),
  // The line numbers that were given to kept.csv and rejected.csv.
  listed: ProofOnly<List<Line>> = proof_only([]),
}
  // Kept and rejected samples add up exactly to the input.
  claim kept_in(@visits) + @rejected_count + @unlisted.size == @row_count
  claim @session_keys.size == @visits.size + @without_samples.value

spec data Count { value: Int }
spec data Line { number: Int }

pub spec fn Study.times_listed(self, line: Int) -> Int { times_among(@listed, line) }

pub spec fn Study.times_unlisted(self, row: Int) -> Int { times_rejected(@unlisted, row) }

// Each line from `first_line` on is listed as kept or as rejected, once, and no other line is.
pub spec fn Study.lists_each_line_once(self, first_line: Int) -> Bool {
  @unlisted.is_empty() and every line: Size {
    @times_listed(line) == Int(first_line <= line < first_line + @row_count)
  }
}

pub spec fn are_distinct(sessions: [SessionKey]) -> Bool {
  every j in 0..sessions.size {
    every i in 0..j { sessions[i] != sessions[j] }
  }
}

// The study has these sessions, and accounts for just their rows.
pub spec fn Study.is_of(self, sessions: [Session], first_line: Int) -> Bool {
  @row_count == corpus.sample_count(sessions)
    and @session_keys == sessions.map(session => session.key())
    and @without_samples.value == sessions.count(session => not session.has_samples())
    and every line: Size {
      @times_listed(line) + @times_unlisted(line - first_line)
        == times_filed(sessions, line - first_line)
    }
}

pub spec fn kept_in(visits: [Visit]) -> Int {
  visits.sum(visit => visit.vowels.sum(each => each.cloud.count))
}

pub fn Study.new() -> Study { Study {} }

pub fn Study.kept_count(self) -> Int {
  claim result + @rejected_count == @row_count

  if not @unlisted.is_empty() { panic("every rejection is listed before the totals are") }
  @visits.sum(visit => visit.vowels.sum(each => each.cloud.count))
}

// Hands a session to each report that lists it, and returns what's remembered of it.
fn report_session(
  session: Session,
  outcome: Outcome,
  first_line: Size,
  settings: Settings,
  edit kept: Buffer,
  edit lines: Lines,
) -> Visit {
  claim result.vowels.sum(each => each.cloud.count) == outcome.kept.sum(each => each.cloud.count)

  visit = Visit.of(session, outcome)
  labels = tables.session_labels(visit)
  contrasts = bilingual.contrasts(visit, settings.targets, settings.screening.minimum)
  by_vowel = settings.vowel_labels
  tables.add_kept(edit kept, labels, outcome, first_line, by_vowel)
  tables.add_session(edit lines.sessions, labels, outcome, visit.scale_from)
  tables.add_contrasts(edit lines.bilingual, labels, contrasts, settings.thresholds, by_vowel)
  visit
}

// What some sessions add to a study. Even one with no samples has its key here, so that a streamed
// run notices if the samples that need its scale are in another part of the file.
pub type Findings { pub readonly session_keys: List<SessionKey>, pub readonly study: Study }
  claim @session_keys == @study.session_keys

spec fn with_samples(sessions: [Session]) -> [Session] {
  sessions.filter(session => session.has_samples())
}

// Appends the sessions' lines of the reports to `kept` and `lines`.
pub fn Findings.of(
  input: Corpus,
  sessions: [Session],
  settings: Settings,
  edit kept: Buffer,
  edit lines: Lines,
) -> Findings {
  claim result.study.is_of(sessions, input.first_line)

  // The reports are handed each session that has samples once, normalized as a whole.
  claim report_session.calls.size == with_samples(sessions).size
  claim before report_session(session, outcome, first_line, _, _, _) {
    identical(with_samples(sessions).get(report_session.calls.size), some(session))
      and first_line == input.first_line
      and any normalize.normalize_session(columns, runs, measured, _, _) returned normalized {
        identical(columns, input.samples)
          and runs == session.runs
          and identical(measured, session.measured.median())
          and identical(normalized, outcome)
      }
  }

  var visits = List<Visit>(), unlisted = List<Rejection>()
  var row_count = 0
  spec var listed: [Line] = []
  for i, session in sessions {
    invariant visits.size + sessions[..i].count(each => not each.has_samples()) == i,
      row_count == corpus.sample_count(sessions[..i]),
      kept_in(visits) + unlisted.size == row_count
    invariant every line: Size {
      times_among(listed, line) + times_rejected(unlisted, line - input.first_line)
        == times_filed(sessions[..i], line - input.first_line)
    }

    if not session.has_samples() { continue }
    outcome = normalize.normalize_session(
      input.samples,
      session.runs,
      session.measured.median(),
      settings.targets,
      settings.screening,
    )
    visit = report_session(session, outcome, input.first_line, settings, edit kept, edit lines)
    spec added = kept_lines_of(outcome.kept, outcome.rows, input.first_line)
    prove every line: Size {
      times_among(added, line) + times_rejected(outcome.rejected, line - input.first_line)
        == samples.times_in(session.runs, line - input.first_line)
    } by {
      kept_lines_count(outcome.kept, outcome.rows, input.first_line, line)
    }

    spec listed = listed + added
    visits.push(visit)
    unlisted.extend(outcome.rejected)
    row_count += session.size()
  }

  Findings {
    session_keys: sessions.map(session => session.key()),
    study: Study {
      row_count,
      visits,
      unlisted,
      session_keys: proof_only(sessions.map(session => session.key())),
      without_samples: proof_only(Count { value: sessions.size - visits.size }),
      listed: proof_only(listed),
    },
  }
}

pub fn Findings.of_all(
  input: Corpus,
  settings: Settings,
  edit kept: Buffer,
  edit lines: Lines,
) -> Findings {
  claim result.study.row_count == input.row_count,
    result.study.lists_each_line_once(input.first_line)
  claim result.session_keys == input.sessions.map(session => session.key()),
    are_distinct(result.session_keys)

  var findings = Findings.of(input, input.sessions, settings, edit kept, edit lines)
  lines.rejected.append(findings.study.list_rejections(input))
  findings
}

// Returns the lines of rejected.csv for a corpus whose sessions have all been added.
pub fn Study.list_rejections(edit self, input: Corpus) -> List<u8> {
  claim @row_count == old @row_count + input.rejected.size, @session_keys == old @session_keys
  claim if (old self).is_of(input.sessions, input.first_line) {
    @lists_each_line_once(input.first_line)
  }

  // The lines that count as listed are those that the text is made from.
  claim any tables.rejected(given, first_line) returned text {
    result == text and every line: Size {
      @times_listed(line)
        == (old self).times_listed(line) + times_rejected(given, line - first_line)
    }
  }

  rejected = @unlisted.take() + input.rejected
  @row_count += input.rejected.size
  @rejected_count += rejected.size
  for each in rejected { @by_reason[Int(each.reason)] += 1 }
  @listed = proof_only(@listed + rejected.map(each => Line { number: input.first_line + each.row }))
  prove every line: Size {
    times_among(@listed, line)
      == times_among(old @listed, line) + times_rejected(rejected, line - input.first_line)
  }

  prove every line in 0..input.first_line {
    times_filed(input.sessions, line - input.first_line) == 0
      and times_rejected(input.rejected, line - input.first_line) == 0
  }

  tables.rejected(rejected, input.first_line)
}

// Adds the sessions that come next in the file.
pub fn Study.add(edit self, take findings: Findings) {
  spec later = (old findings).study
  claim @row_count == old @row_count + later.row_count,
    @session_keys == old @session_keys + later.session_keys
  claim @without_samples.value == old @without_samples.value + later.without_samples.value
  claim @listed == old @listed + later.listed, @unlisted == old @unlisted + later.unlisted

  Study {
    row_count,
    visits,
    rejected_count,
    by_reason,
    unlisted,
    session_keys,
    without_samples,
    listed,
  } = take findings.study

  @row_count += row_count
  @visits.append(visits)
  @rejected_count += rejected_count
  for reason, count in by_reason { @by_reason[reason] += count }
  @unlisted.append(unlisted)
  @session_keys = proof_only(@session_keys + session_keys)
  @without_samples = proof_only(Count { value: @without_samples.value + without_samples.value })
  @listed = proof_only(@listed + listed)
}
