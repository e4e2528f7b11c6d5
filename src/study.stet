// Normalizes sessions, and accounts for each of their rows. A few sessions are taken at a time, and
// their lines of the reports are written out at once, so only their sums need to be remembered.
import ./ages { BandWidth, Visit }
import ./bilingual { Tallies, Verdict }
import ./corpus { Corpus, Session, SessionKey }
import ./kept_lines { Buffer }
import ./normalize { Screening }
import ./reasons { Reason, Rejection }
import ./tables { Lines, VowelCells }
import ./targets { Target }

pub data Settings {
  targets: List<Target>,
  vowel_cells: VowelCells,
  screening: Screening,
  band_months: BandWidth,
  apart_below: F64,
}

pub type Study {
  pub readonly row_count: Int = 0,
  pub readonly visits: List<Visit> = [],
  pub readonly tallies: Tallies = Tallies(),
  // The number of rows that rejected.csv lists, in all and for each Reason.
  pub readonly rejected_count: Int = 0,
  pub readonly by_reason: List<Int> = List.filled(Reason.all.size, 0),
  // These wait until the rest of their corpus is done, since they're listed in the input's order.
  unlisted: List<Rejection> = [],
}
  // Kept and rejected samples add up exactly to the input.
  claim kept_in(@visits) + @rejected_count + @unlisted.size == @row_count

pub spec fn kept_in(visits: [Visit]) -> Int {
  visits.sum(visit => visit.vowels.sum(each => each.cloud.count))
}

pub fn Study.new() -> Study { Study {} }

pub fn Study.kept_count(self) -> Int {
  claim result + @rejected_count == @row_count

  if not @unlisted.is_empty() { panic("every rejection is listed before the totals are") }
  @visits.sum(visit => visit.vowels.sum(each => each.cloud.count))
}

// What some sessions add to a study and to its reports.
pub type Findings {
  pub readonly sessions: List<SessionKey>,
  pub readonly lines: Lines,
  study: Study,
  verdicts: List<Verdict>,
}

pub fn Findings.of(
  input: Corpus,
  sessions: [Session],
  settings: Settings,
  edit kept: Buffer,
) -> Findings {
  claim result.study.row_count == corpus.sample_count(sessions)

  var visits = List<Visit>(), unlisted = List<Rejection>(), verdicts = List<Verdict>()
  var lines = Lines {}, row_count = 0
  for session in sessions {
    outcome =
      normalize.normalize_session(input.samples, session.runs, settings.targets, settings.screening)
    if outcome.kept_count() + outcome.rejected.size != session.size() {
      panic("each of a session's samples is kept or rejected")
    }

    visit = Visit.of(session, outcome)
    contrasts = bilingual.contrasts(visit, settings.targets, settings.screening.minimum)
    band = ages.band_start(session.age, settings.band_months)
    for pair in contrasts { verdicts.push(Verdict.of(pair, band, settings.apart_below)) }
    lines.add_session(
      session,
      outcome,
      contrasts,
      settings.vowel_cells,
      input.first_line,
      edit kept,
    )
    visits.push(visit)
    unlisted.extend(outcome.rejected)
    row_count += session.size()
  }

  Findings {
    sessions: sessions.map(session => session.key()),
    study: Study { row_count, visits, unlisted },
    verdicts,
    lines,
  }
}

pub fn Findings.of_all(input: Corpus, settings: Settings, edit kept: Buffer) -> Findings {
  claim result.study.row_count == input.row_count

  var findings = Findings.of(input, input.sessions, settings, edit kept)
  findings.lines.rejected = findings.study.list_rejections(input)
  findings
}

// Returns the lines of rejected.csv for a corpus whose sessions have all been added.
pub fn Study.list_rejections(edit self, input: Corpus) -> List<u8> {
  claim @row_count == old @row_count + input.rejected.size

  rejected = @unlisted.take() + input.rejected
  @row_count += input.rejected.size
  @rejected_count += rejected.size
  for each in rejected { @by_reason[Int(each.reason)] += 1 }
  tables.rejected(rejected, input.first_line)
}

// Adds the sessions that come next in the file.
pub fn Study.add(edit self, take findings: Findings) {
  claim @row_count == old @row_count + (old findings).study.row_count

  for verdict in findings.verdicts { @tallies.add(verdict) }
  Study { row_count, visits, rejected_count, by_reason, unlisted, .. } = take findings.study
  @row_count += row_count
  @visits.append(visits)
  @rejected_count += rejected_count
  for reason, count in by_reason { @by_reason[reason] += count }
  @unlisted.append(unlisted)
}
