// Adds the lines of numbered jobs to the reports in order, whichever cores ran them. Each core
// writes its own lines of kept.csv, from a buffer that it uses again, since handing that much text
// from one core's cache to another's costs as much as making it.
import tasks
import ./kept_lines { Buffer }
import ./reports { Drafts, Report }
import ./tables { Lines }

// A core stops to wait for its turns once its buffer holds this many bytes.
const full_buffer = 3 << 18

// The shorter reports are written this many bytes at a time.
const enough_to_write = 1 << 17

const reserve_step = 1 << 24

// Lines that are ready to be written, and where they go in each file.
type Placed {
  lines: Lines = Lines {},
  rejected_at: Size = Report.rejected.rows_start(),
  sessions_at: Size = Report.sessions.rows_start(),
  bilingual_at: Size = Report.bilingual.rows_start(),
}

// Leaves no lines, with the places that come after those that it returns.
fn Placed.take_all(edit self) -> Placed {
  replace(edit self, Placed {
    rejected_at: @rejected_at + @lines.rejected.size,
    sessions_at: @sessions_at + @lines.sessions.size,
    bilingual_at: @bilingual_at + @lines.bilingual.size,
  })
}

fn Placed.write(self, drafts: Drafts) {
  drafts.write_at(:rejected, @rejected_at, @lines.rejected)
  drafts.write_at(:sessions, @sessions_at, @lines.sessions)
  drafts.write_at(:bilingual, @bilingual_at, @lines.bilingual)
}

pub type Ledger {
  // The number of jobs that have been added, and those that have ended before their turn.
  added: Size = 0,
  early: Map<Size, (Lines, Size)> = Map(),
  ready: Placed = Placed {},
  // Where kept.csv ends so far, and where the lines go of each job that has yet to ask.
  kept_size: Size = Report.kept.rows_start(),
  places: Map<Size, Size> = Map(),
  writers: Size = 0,
  // Where its reserved space ends, or none if no more is to be reserved.
  reserved: Size?,
  idle: List<Desk> = [],
}

// Reserving is a little quicker, but may take space that the other reports need. So it's only for a
// run that can start again if the disk fills. A short file gets none.
pub fn Ledger.new(may_reserve: Bool) -> Ledger {
  Ledger { reserved: if may_reserve { reserve_step / 4 } else { none } }
}

fn Ledger.end_job(edit self, number: Size, take lines: Lines, kept_size: Size, drafts: Drafts) {
  @early[number] = (lines, kept_size)
  while @early.swap_remove(@added) is some(ended) {
    (next, size) = take ended
    @ready.lines.extend(next)
    if size > 0 { @places[@added] = @kept_size }
    @kept_size += size
    @added += 1
  }

  // This comes before any core learns its place, since some systems can't reserve under a write.
  if @reserved is some(end) and end < @kept_size {
    further = @kept_size.round_up(reserve_step)
    @reserved = if drafts.reserve(:kept, end, further) { further } else { none }
  }
}

// The system takes one write to a file at a time, so a core that has other work to do gets no place
// while another is writing.
fn Ledger.start_write(edit self, number: Size, is_urgent: Bool) -> Size? {
  if @writers > 0 and not is_urgent { return none }
  place = try @places.swap_remove(number)
  @writers += 1
  place
}

fn Ledger.end_write(edit self) { @writers -= 1 }

// Returns lines once there are enough of them, with the places that they go.
fn Ledger.take_lines(edit self, at_least: Size) -> Placed? {
  if @ready.lines.size() >= at_least { @ready.take_all() } else { none }
}

// The latest desk to be returned is nearly always the caller's own.
fn Ledger.borrow_desk(edit self) -> Desk { @idle.pop() else Desk {} }
fn Ledger.return_desk(edit self, take desk: Desk) { @idle.push(desk) }

fn Ledger.finish(edit self) -> (List<Desk>, Size) {
  if not @early.is_empty() { panic("every job has had its turn") }
  (@idle.take(), @kept_size)
}

pub locked port Turns = Ledger {
  borrow_desk,
  return_desk,
  end_job,
  start_write,
  end_write,
  take_lines,
  finish,
}

const job_ended = tasks.Notify.new()

// The part of a core's buffer that a job filled.
data Unwritten { number: Size, start: Size, end: Size }

// A job appends its lines of kept.csv to `kept`, and its others to `lines`.
pub type Desk {
  pub kept: Buffer = Buffer(),
  pub lines: Lines = Lines {},
  unwritten: Deque<Unwritten> = Deque(),
}

// Writes the lines whose turn has come, or with `must_wait`, all of them.
fn Desk.write(edit self, drafts: Drafts, must_wait: Bool) {
  while @unwritten.first() is some(next) {
    at = Turns.start_write(next.number, is_urgent: must_wait) else {
      if not must_wait { return }
      :ok(place) =
        job_ended.wait_for_item(() => Turns.start_write(next.number, is_urgent: true)) else return
      place
    }

    drafts.write_at(:kept, at, @kept.text()[next.start..next.end])
    Turns.end_write()
    @unwritten.pop_front()
  }

  @kept.clear()
}

// Hands in the lines that were appended since the last job. Jobs are numbered from 0.
pub fn Desk.end_job(edit self, number: Size, drafts: Drafts) {
  (start, end) = (@unwritten.last()?.end else 0, @kept.size)
  Turns.end_job(number, replace(edit @lines, Lines {}), end - start, drafts)
  job_ended.wake_all()
  if start < end { @unwritten.push_back(Unwritten { number, start, end }) }
  @write(drafts, must_wait: end >= full_buffer)
  if Turns.take_lines(enough_to_write) is some(lines) { lines.write(drafts) }
}

// Writes what's left, once every desk has been returned.
pub fn finish(drafts: Drafts) {
  // A sync that fails cancels the cores, which then stop with jobs left.
  if tasks.is_canceled() { fail drafts.canceled() }
  (desks, kept_size) = Turns.finish()
  var left = desks
  for edit desk in left { desk.write(drafts, must_wait: true) }
  if Turns.take_lines(0) is some(lines) { lines.write(drafts) }
  drafts.resize(:kept, kept_size)
}
