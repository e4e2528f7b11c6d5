// Spreads the work over all cores, and writes the reports that list samples and sessions.
import cores
import io
import streams
import system
import ./batches { Plan }
import ./corpus { Corpus, Gathered, Session, SessionKey }
import ./header { Columns, HeaderError }
import ./quick { Layout }
import ./reports { Drafts }
import ./rows
import ./stitching { Cut, Scattered, Stitcher }
import ./study { Findings, Settings, Study }
import ./tables
import ./targets { Targets }

// A batch of this size stays in a core's own cache.
const streamed_batch_bytes = 1 << 18

// If sessions are mixed up, most batches name most of them, so larger batches take less merging.
const gathered_batch_bytes = 1 << 22

// The samples' file, after its header. A pipe has no plan, since it can only be read in order.
pub type Input { file: io.File, rest: io.Reader, layout: Layout, plan: Plan? }

pub fn Input.open(path: Path, targets: Targets, batch_bytes: Size = streamed_batch_bytes) -> Input {
  file = io.open(path)
  var rest = file.reader()
  columns = Columns.of(rest.read_line() else fail HeaderError.unreadable)
  start = rest.position()
  plan: Plan? = if rest.size() is some(end) and start <= end {
    Plan { start, end, batch_bytes }
  } else {
    none
  }

  Input { file, rest, layout: Layout(columns, targets), plan }
}

// This keeps a failure to read the samples apart from a failure to write a report.
pub data Unreadable { cause: Text }

// Buffers are used again, which saves clearing one for each batch.
type Spares { buffers: List<List<u8>> = [] }

fn Spares.borrow(edit self) -> List<u8> { @buffers.pop() else [] }
fn Spares.give_back(edit self, take buffer: List<u8>) { @buffers.push(buffer) }

locked port Buffers = Spares { borrow, give_back }
locked port Stitching = Stitcher { add }

fn read_batch(file: io.File, plan: Plan, number: Size, layout: Layout) -> Gathered {
  var buffer = Buffers.borrow()
  (start, end) = plan.read(file, number, edit buffer) catch e { fail Unreadable { cause: "{e}" } }
  batch = corpus.read_batch(buffer[start..], end - start, layout)
  Buffers.give_back(buffer)
  batch
}

fn gather_file(file: io.File, plan: Plan, layout: Layout) -> Gathered {
  with Buffers = Spares {} {
    cores.fold(
      List.filled_by(plan.count(), number => number),
      :in_order,
      Gathered(),
      number => read_batch(file, plan, number, layout),
      (edit whole, take batch) => whole.append(batch),
    )
  }
}

type Piped { input: io.Reader, lines: streams.LineReader }

fn Piped.next(edit self) -> List<u8>? {
  if @lines.next(() => @input.next()) { @lines.take_line_with_ending() } else { none }
}

fn gather_pipe(take input: io.Reader, batch_bytes: Size, layout: Layout) -> Gathered {
  (gathered, _) = cores.fold_stream(
    Piped { input, lines: streams.LineReader.new_batching(system.no_limit, batch_bytes) },
    Piped.next,
    :in_order,
    Gathered(),
    (take text) => {
      size = text.size
      text.grow_by(rows.window_size, 0)
      corpus.read_batch(text, size, layout)
    },
    (edit whole, take batch) => whole.append(batch),
  ) catch e {
    fail Unreadable { cause: "{e}" }
  }

  gathered
}

// Reads every sample into memory. The text isn't kept.
pub fn Input.read_whole(take self, batch_bytes: Size = gathered_batch_bytes) -> Corpus {
  Input { file, rest, layout, plan } = take self
  gathered = match plan {
    some(ranges) => gather_file(file, Plan { ..ranges, batch_bytes }, layout)
    none => gather_pipe(rest, batch_bytes, layout)
  }

  gathered.settle_ages(corpus.line_after_header)
}

type Progress { study: Study = Study(), seen: Set<SessionKey> = Set() }

fn stream(input: Input, plan: Plan, settings: Settings, drafts: Drafts) -> Study {
  tables.write_headers(drafts)
  progress = with Buffers = Spares {}, Stitching = Stitcher() {
    cores.fold(
      List.filled_by(plan.count(), number => number),
      :in_order,
      Progress {},
      number => {
        batch = read_batch(input.file, plan, number, input.layout)
        ready = Stitching.add(number, Cut.of(batch, number + 1 == plan.count())).into_corpus()
        (ready.sessions.map(session => session.key()), Findings.of_all(ready, settings))
      },
      (edit so_far, take found) => {
        (keys, findings) = take found
        for key in take keys {
          if not so_far.seen.add(key) { fail Scattered {} }
        }

        so_far.study.add(findings, drafts)
      },
    )
  }

  progress.study
}

pub fn Input.can_stream(self) -> Bool { @plan is not none }

// Reports each session as it's read, and keeps none of its samples. It fails with Scattered if a
// session turns up again, and the input can then still be read whole.
pub fn Input.study_streamed(self, settings: Settings, drafts: Drafts) -> Study {
  stream(self, @plan else panic("a pipe isn't streamed"), settings, drafts)
}

// A core takes whole sessions that have at least this many samples between them.
const samples_per_job = 8000

fn jobs(sessions: [Session]) -> List<(Size, Size)> {
  var ranges = List<(Size, Size)>(), start: Size = 0, size = 0
  for i, session in sessions {
    size += session.size()
    if size < samples_per_job and i + 1 < sessions.size { continue }
    ranges.push((start, i + 1))
    (start, size) = (i + 1, 0)
  }

  ranges
}

pub fn study_whole(input: Corpus, settings: Settings, drafts: Drafts) -> Study {
  tested claim if succeeds { result.row_count == input.row_count }

  drafts.make_room()
  tables.write_headers(drafts)
  var whole = cores.fold(
    jobs(input.sessions),
    :in_order,
    Study(),
    ((start, end)) => Findings.of(input, input.sessions[start..end], settings),
    (edit so_far, take findings) => so_far.add(findings, drafts),
  )

  drafts.add(:rejected, whole.list_rejections(input))
  whole
}
