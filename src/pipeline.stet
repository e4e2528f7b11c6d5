// Spreads the work over all cores, and writes the reports that list samples and sessions.
import cores
import io
import streams
import system
import tasks
import ./batches { Plan }
import ./collecting { Chapter, Collector }
import ./corpus { Corpus, Gathered, line_after_header }
import ./input_columns { Columns, HeaderError }
import ./quick { Layout }
import ./reports { Drafts }
import ./rows
import ./sessions { Session }
import ./stitching { Cut, Scattered, Stitcher, Stretch }
import ./study { Findings, Settings, Study, are_distinct }
import ./targets { Targets }
import ./turns { Ledger, Turns }

// A batch of this size stays in a core's own cache.
const streamed_batch_bytes = 255 << 10

// If sessions are mixed up, most batches name most of them, so larger batches take less merging.
const gathered_batch_bytes = 1 << 22

// The samples' file, after its header. A pipe has no plan, since it can only be read in order.
pub type Input { file: io.File, as_opened: io.Stat, rest: io.Reader, layout: Layout, plan: Plan? }

pub fn Input.open(path: Path, targets: Targets, batch_bytes: Size = streamed_batch_bytes) -> Input {
  file = io.open(path)
  as_opened = file.stat()
  var rest = file.reader()
  columns = Columns.of(rest.read_line() else fail HeaderError.unreadable)
  start = rest.position()
  plan: Plan? = if rest.size() is some(end) and start <= end {
    Plan { start, end, batch_bytes }
  } else {
    none
  }

  Input { file, as_opened, rest, layout: Layout(columns, targets), plan }
}

// This keeps a failure to read the samples apart from a failure to write a report.
pub data Unreadable { cause: Text }

fn Input.read_batch(self, plan: Plan, number: Size, edit buffer: List<u8>) -> Gathered {
  (start, end) = {
    lines = plan.read(@file, number, edit buffer)

    // The plan would leave out the rest of a file that's still being written.
    if @file.stat() != @as_opened { fail @file.error(:changed) }
    lines
  } catch e {
    fail Unreadable { cause: "{e}" }
  }

  corpus.read_batch(buffer[start..], end - start, @layout)
}

fn Input.gather_file(self, plan: Plan) -> Gathered {
  cores.fold(
    List.filled_by(plan.count(), number => number),
    :in_order,
    Gathered(),
    number => {
      var buffer = List<u8>()
      @read_batch(plan, number, edit buffer)
    },
    (edit whole, take batch) => whole.append(batch),
  )
}

type Piped { input: io.Reader, lines: streams.LineReader }

fn Piped.next(edit self) -> List<u8>? {
  if @lines.next(() => @input.next()) { @lines.take_line_with_ending() } else { none }
}

fn gather_pipe(take input: io.Reader, batch_bytes: Size, layout: Layout) -> Gathered {
  (gathered, _) = cores.fold_stream(
    Piped { input, lines: streams.LineReader.new_batching(system.no_limit, batch_bytes) },
    Piped.next,
    :in_order,
    Gathered(),
    (take text) => {
      size = text.size
      text.grow_by(rows.window_size, 0)
      corpus.read_batch(text, size, layout)
    },
    (edit whole, take batch) => whole.append(batch),
  ) catch e {
    fail Unreadable { cause: "{e}" }
  }

  gathered
}

// Reads every sample into memory. The text isn't kept.
pub fn Input.read_whole(take self, batch_bytes: Size = gathered_batch_bytes) -> Corpus {
  claim if succeeds { result.first_line == line_after_header }

  gathered = match @plan {
    some(ranges) => @gather_file(Plan { ..ranges, batch_bytes })
    none => gather_pipe(take @rest, batch_bytes, @layout)
  }

  gathered.settle_ages(line_after_header)
}

locked port Stitching = Stitcher { add, next_work, finish }
locked port Collecting = Collector { add, take_all }

const batch_added = tasks.Notify.new()

// Parses batches until some sessions are complete. Returns none if there are no more for this core.
fn Input.next_stretch(self, plan: Plan, edit buffer: List<u8>) -> Stretch? {
  while batch_added.wait_for_item(() => Stitching.next_work()) is :ok(work) {
    match take work {
      :study(stretch) => return stretch
      :done => break
      :parse(number) => {
        batch = @read_batch(plan, number, edit buffer)
        Stitching.add(Cut.of(batch, number, is_last: number + 1 == plan.count()))
        batch_added.wake_all()
      }
    }
  }

  none
}

// This is one core's share of the work.
fn Input.study_stretches(self, plan: Plan, settings: Settings, drafts: Drafts) {
  var desk = Turns.borrow_desk(), buffer = List<u8>()

  // Yielding lets the drafts be synced, and stops this core if another has failed.
  while tasks.yield_now() {
    stretch = @next_stretch(plan, edit buffer) else break
    number = stretch.number
    chapter = Chapter.of(stretch.into_corpus(), settings, edit desk.kept, edit desk.lines)
    if not Collecting.add(chapter) { fail Scattered {} }
    desk.end_job(number, drafts)
  }

  Turns.return_desk(desk)
}

pub fn Input.can_stream(self) -> Bool { @plan is not none }

// Reports each session as it's read, and keeps none of its samples. It fails with Scattered if a
// session turns up again, and the input can then still be read whole.
pub fn Input.study_streamed(self, settings: Settings, drafts: Drafts) -> Study {
  claim if succeeds {
    result.lists_each_line_once(line_after_header) and are_distinct(result.session_keys)
  }

  // It has as many rows as the batches did. This one holds because it's checked below.
  claim if succeeds {
    any Stitcher.finish returned parsed { result.row_count == parsed }
  }

  plan = @plan else panic("a pipe isn't streamed")
  drafts.write_headers()
  core_count = min(cores.count(), plan.count())
  with Stitching = Stitcher(plan.count(), max_lead: 4 * core_count),
      Collecting = Collector(),
      Turns = Ledger(may_reserve: true) {
    cores.each(core_count, _core => @study_stretches(plan, settings, drafts))
    turns.finish(drafts)
    whole = Collecting.take_all().into_study()
    if whole.row_count != Stitching.finish() { panic("every stretch has been studied") }
    whole
  }
}

// A core takes whole sessions that have at least this many samples between them.
const samples_per_job = 8000

data Job { number: Size, start: Size, end: Size }

spec fn end_of(jobs: [Job]) -> Int { jobs.last()?.end else 0 }

fn jobs_for(sessions: [Session], job_size: Size) -> List<Job> {
  claim every i, job in result { job.number == i and job.start == end_of(result[..i]) }
  claim end_of(result) == sessions.size

  var jobs = List<Job>(), start: Size = 0, size = 0
  for i, session in sessions {
    size += session.size()
    if size < job_size and i + 1 < sessions.size { continue }
    jobs.push(Job { number: jobs.size, start, end: i + 1 })
    (start, size) = (i + 1, 0)
  }

  jobs
}

spec fn Job.gives(self, findings: Findings, input: Corpus) -> Bool {
  @start <= @end <= input.sessions.size
    and findings.study.is_of(input.sessions[@start..@end], input.first_line)
}

fn Job.run(self, input: Corpus, settings: Settings, drafts: Drafts) -> Findings {
  claim if succeeds { @gives(result, input) }

  if not tasks.yield_now() { fail drafts.canceled() }
  var desk = Turns.borrow_desk()
  findings =
    Findings.of(input, input.sessions[@start..@end], settings, edit desk.kept, edit desk.lines)
  desk.end_job(@number, drafts)
  Turns.return_desk(desk)
  findings
}

pub fn study_whole(
  input: Corpus,
  settings: Settings,
  drafts: Drafts,
  job_size: Size = samples_per_job,
) -> Study {
  claim if succeeds { result.row_count == input.row_count }
  claim if succeeds {
    result.lists_each_line_once(input.first_line) and are_distinct(result.session_keys)
  }

  drafts.make_room()
  drafts.write_headers()
  jobs = jobs_for(input.sessions, job_size)
  found = with Turns = Ledger(may_reserve: false) {
    by_job = cores.map(jobs, job => job.run(input, settings, drafts))
    turns.finish(drafts)
    by_job
  }

  prove found.size == jobs.size, every i, job in jobs { job.gives(found[i], input) }
  spec all_found = found
  var whole = Study()
  for i, findings in take found {
    invariant end_of(jobs[..i]) <= input.sessions.size
    invariant whole.is_of(input.sessions[..end_of(jobs[..i])], input.first_line)

    spec (start, end) = (jobs[i].start, jobs[i].end)
    prove identical(findings, all_found[i])
    prove input.sessions[..end] == input.sessions[..start] + input.sessions[start..end]
    whole.add(findings)
  }

  prove whole.is_of(input.sessions, input.first_line)
  drafts.add(:rejected, whole.list_rejections(input))
  whole
}
