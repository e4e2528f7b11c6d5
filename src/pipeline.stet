// Spreads the work over all cores, and writes the reports that list samples and sessions.
import cores
import ./corpus { Corpus, Session }
import ./reports { Drafts }
import ./study { Findings, Settings, Study }
import ./tables

// A core takes whole sessions that have at least this many samples between them.
const samples_per_job = 8000

fn jobs(sessions: [Session]) -> List<(Size, Size)> {
  var ranges = List<(Size, Size)>(), start: Size = 0, size = 0
  for i, session in sessions {
    size += session.size()
    if size < samples_per_job and i + 1 < sessions.size { continue }
    ranges.push((start, i + 1))
    (start, size) = (i + 1, 0)
  }

  ranges
}

pub fn study_whole(input: Corpus, settings: Settings, drafts: Drafts) -> Study {
  tested claim if succeeds { result.row_count == input.row_count }

  tables.write_headers(drafts)
  var whole = cores.fold(
    jobs(input.sessions),
    :in_order,
    Study(),
    ((start, end)) => Findings.of(input, input.sessions[start..end], settings),
    (edit so_far, take findings) => so_far.add(findings, drafts),
  )

  drafts.add(:rejected, whole.list_rejections(input))
  whole
}
