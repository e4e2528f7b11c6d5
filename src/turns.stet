// Runs numbered jobs on all cores, and adds their findings to the reports in order. Each core
// writes its own lines of kept.csv, from a buffer that it uses again, since handing that much text
// from one core's cache to another's costs as much as making it.
import cores
import io
import tasks
import ./corpus { SessionKey }
import ./kept_lines { Buffer }
import ./reports { Drafts }
import ./stitching { Scattered }
import ./study { Findings, Study }
import ./tables { Lines }

// A core stops to wait for its turns once its buffer holds this many bytes.
const full_buffer = 3 << 18

// The shorter reports are written this many bytes at a time.
const enough_to_write = 1 << 17

const reserve_step = 1 << 24

type Ledger {
  // The number of jobs that have been added, and those that have ended before their turn.
  added: Size = 0,
  early: Map<Size, (Findings, Size)> = Map(),
  study: Study = Study(),
  seen: Set<SessionKey> = Set(),
  lines: Lines = Lines.headers(),
  // Where kept.csv ends so far, and where the lines go of each job that has yet to ask.
  kept_size: Size = tables.kept_header.size,
  places: Map<Size, Size> = Map(),
  writers: Size = 0,
  // Where its reserved space ends. A short file gets none.
  reserved: Size? = reserve_step / 4,
}

// Returns false if a session has been seen before.
fn Ledger.end_job(
  edit self,
  number: Size,
  take findings: Findings,
  kept_size: Size,
  drafts: Drafts,
) -> Bool {
  @early[number] = (findings, kept_size)
  while @early.swap_remove(@added) is some(ended) {
    (next, size) = take ended
    for key in next.sessions {
      if not @seen.add(key) { return false }
    }

    @lines.extend(next.lines)
    @study.add(next)
    if size > 0 { @places[@added] = @kept_size }
    @kept_size += size
    @added += 1
  }

  // This comes before any core learns its place, since some systems can't reserve under a write.
  if @reserved is some(end) and end < @kept_size {
    further = @kept_size.round_up(reserve_step)
    @reserved = if drafts.reserve(:kept, end, further) { further } else { none }
  }

  true
}

// The system takes one write to a file at a time, so a core that has other work to do gets no place
// while another is writing.
fn Ledger.start_write(edit self, number: Size, is_urgent: Bool) -> Size? {
  if @writers > 0 and not is_urgent { return none }
  place = try @places.swap_remove(number)
  @writers += 1
  place
}

fn Ledger.end_write(edit self) { @writers -= 1 }

// Returns lines once there are enough of them, with the places that they go.
fn Ledger.take_lines(edit self, at_least: Size) -> Lines? {
  if @lines.size() >= at_least { @lines.take_unwritten() } else { none }
}

fn Ledger.finish(edit self) -> (Study, Size) { (replace(edit @study, Study()), @kept_size) }

locked port Turns = Ledger { end_job, start_write, end_write, take_lines, finish }

const job_ended = tasks.Notify.new()

// The part of a core's buffer that a job filled.
data Unwritten { number: Size, start: Size, end: Size }

type Desk { kept: Buffer = Buffer(), unwritten: Deque<Unwritten> = Deque() }

// Writes the lines whose turn has come, or with `must_wait`, all of them.
fn Desk.write(edit self, drafts: Drafts, must_wait: Bool) {
  while @unwritten.first() is some(next) {
    at = Turns.start_write(next.number, is_urgent: must_wait) else {
      if not must_wait { return }
      :ok(place) =
        job_ended.wait_for_item(() => Turns.start_write(next.number, is_urgent: true)) else return
      place
    }

    drafts.write_at(:kept, at, @kept.text()[next.start..next.end])
    Turns.end_write()
    @unwritten.pop_front()
  }

  @kept.clear()
}

// Each core calls `next_job` until it returns none. It's given the core's scratch space, appends
// its lines of kept.csv to the buffer, and returns its number, counting from 0. This fails with
// Scattered if two jobs have the same session.
pub fn run<E: Copy>(
  core_count: Size,
  drafts: Drafts,
  next_job: concurrent fn(edit List<u8>, edit Buffer) -> (Size, Findings)? fails E,
) -> Study fails E | Scattered | io.Error {
  drafts.add(:kept, tables.kept_header)
  with Turns = Ledger {} {
    cores.each(core_count, _core => {
      var desk = Desk {}, scratch = List<u8>()

      // Yielding lets the drafts be synced, and stops this core if another has failed.
      while tasks.yield_now() {
        start = desk.kept.size
        (number, findings) = next_job(edit scratch, edit desk.kept) else break
        end = desk.kept.size
        if not Turns.end_job(number, findings, end - start, drafts) { fail Scattered {} }
        job_ended.wake_all()
        if start < end { desk.unwritten.push_back(Unwritten { number, start, end }) }
        desk.write(drafts, must_wait: end >= full_buffer)
        if Turns.take_lines(enough_to_write) is some(lines) { lines.write(drafts) }
      }

      desk.write(drafts, must_wait: true)
    })

    // A sync that fails cancels the cores, which then stop with jobs left.
    if tasks.is_canceled() { fail drafts.canceled() }
    if Turns.take_lines(0) is some(lines) { lines.write(drafts) }
    (whole, kept_size) = Turns.finish()
    drafts.resize(:kept, kept_size)
    whole
  }
}
