// Reads the lab's samples, and gathers them by session.
import cores
import io
import streams
import system
import ./reasons { Reason, Rejection }
import ./rows { Row }
import ./samples { Run, Samples }
import ./targets { Targets, VowelId }

// The position of each column. Any others are ignored.
data Columns {
  count: Size,
  speaker: Size,
  session: Size?,
  age: Size,
  language: Size,
  vowel: Size,
  f1: Size,
  f2: Size,
}

pub type HeaderError = unreadable | missing(Text) | repeated(Text)

pub HeaderError is Shown {
  fn text(self) -> Text {
    match self {
      :unreadable => "the first line isn't a CSV header in UTF-8"
      :missing(name) => "the header has no column called {name}"
      :repeated(name) => "the header has two columns called {name}"
    }
  }
}

fn find_column(names: [Text], name: Str) -> Size {
  if names.count(each => each == name) > 1 { fail HeaderError.repeated(name) }
  names.find_where(each => each == name) else fail HeaderError.missing(name)
}

fn Columns.of(header: [u8]) -> Columns {
  cells = rows.split_line(header) catch _ { fail HeaderError.unreadable }
  names = cells.map(cell => cell.lower_ascii())
  Columns {
    count: names.size,
    speaker: find_column(names, "speaker"),
    session: if names.has("session") { find_column(names, "session") } else { none },
    age: find_column(names, "age_months"),
    language: find_column(names, "language"),
    vowel: find_column(names, "vowel"),
    f1: find_column(names, "f1"),
    f2: find_column(names, "f2"),
  }
}

// The label is empty if the file has no session column. The age is in completed months.
pub data Session { speaker: Text, label: Text, age: Size, runs: List<Run> = [] }

fn Session.add(edit self, run: Run) {
  claim @runs.sum(each => each.size) == (old @runs).sum(each => each.size) + run.size

  if @runs.last()?.end() == run.start {
    @runs[@runs.size - 1].size += run.size
  } else {
    @runs.push(run)
  }
}

pub type Corpus {
  pub readonly row_count: Int,
  pub readonly samples: Samples,
  pub readonly sessions: List<Session>,
  pub readonly rejected: List<Rejection>,
}
  claim sample_count(@sessions) + @rejected.size == @row_count

pub spec fn sample_count(sessions: [Session]) -> Int {
  sessions.sum(each => each.runs.sum(run => run.size))
}

// The rows so far. Until they're all in, a session that gives two ages is held as two.
type Gathered {
  row_count: Int = 0,
  samples: Samples = Samples {},
  sessions: List<Session> = [],
  rejected: List<Rejection> = [],
  // This has each session's position, by the key that `write_key` gives it.
  positions: Map<List<u8>, Size> = Map(),
}
  claim sample_count(@sessions) + @rejected.size == @row_count

// Returns a row's line number as an editor shows it, where the header is line 1.
pub fn line_number(row: Int) -> Int { row + 2 }

// The language is no part of the key, which is what puts both languages in one session. A cell
// can't hold a line feed, so different labels never give the same key.
fn write_key(edit key: List<u8>, speaker: [u8], label: [u8], age: Size) {
  key.clear()
  key.put_le64(u64(age))
  key.extend(speaker)
  key.push('\n')
  key.extend(label)
}

data Entry { speaker: [u8], label: [u8], age: Size, vowel: VowelId, f1: F32, f2: F32 }

fn read_age(cell: [u8]) -> Size? {
  if cell.parse_digits(10) is some(months) { return Size.of(months) }
  Size.of(try (try cell.to_float()).floor().to_int())
}

fn read_entry(line: Row, columns: Columns, targets: Targets) -> Entry {
  cells = match line {
    :cells(found) => found
    :unreadable(reason) => fail reason
  }

  if cells.size != columns.count { fail Reason.malformed_row }
  speaker = cells[columns.speaker]
  label = if columns.session is some(column) { cells[column] } else { speaker[..0] }
  if speaker.is_empty() or (label.is_empty() and columns.session is not none) {
    fail Reason.missing_label
  }

  age = read_age(cells[columns.age]) else fail Reason.bad_age
  vowel = targets.find(cells[columns.language], cells[columns.vowel]) else fail Reason.no_target
  f1 = cells[columns.f1].to_f32() else fail Reason.bad_formant
  f2 = cells[columns.f2].to_f32() else fail Reason.bad_formant
  Entry { speaker, label, age, vowel, f1, f2 }
}

fn read_batch(text: [u8], columns: Columns, targets: Targets) -> Gathered {
  var batch = Gathered {}, key = List<u8>()
  rows.each_row(text, line => batch.add_row(line, columns, targets, edit key))
  batch.samples.screen()
  batch
}

// `key` is scratch space, so that a row needs no allocation.
fn Gathered.add_row(edit self, line: Row, columns: Columns, targets: Targets, edit key: List<u8>) {
  claim @row_count == old @row_count + 1

  row = @row_count
  @row_count += 1
  entry = read_entry(line, columns, targets) catch reason {
    @samples.push(0, 0.0, 0.0)
    @rejected.push(Rejection { row, reason })
    return
  }

  write_key(edit key, entry.speaker, entry.label, entry.age)
  position = @positions.get_or_insert(key, @sessions.size)
  if position == @sessions.size {
    (speaker, label) = (entry.speaker.utf8_lossy(), entry.label.utf8_lossy())
    @sessions.push(Session { speaker, label, age: entry.age })
  }

  @samples.push(entry.vowel, entry.f1, entry.f2)
  @sessions[position].add(Run { start: row, size: 1 })
}

// Adds the rows that come next in the file.
fn Gathered.append(edit self, later: Gathered) {
  claim @row_count == old @row_count + later.row_count

  offset = @row_count
  @row_count += later.row_count
  @samples.extend(later.samples)
  @rejected.append(later.rejected.map(each => Rejection { ..each, row: offset + each.row }))

  var key = List<u8>()
  for i, session in later.sessions {
    invariant sample_count(@sessions) + sample_count(later.sessions[i..]) + @rejected.size
      == @row_count

    write_key(edit key, session.speaker, session.label, session.age)
    position = @positions.get_or_insert(key, @sessions.size)
    if position == @sessions.size {
      @sessions.push(Session { speaker: session.speaker, label: session.label, age: session.age })
    }

    for run in session.runs {
      @sessions[position].add(Run { ..run, start: offset + run.start })
    }
  }
}

// A session's languages may be recorded days apart, with the child turning a month older between.
const max_age_gap = 1

// Joins the parts of one session, which differ in age. The largest part gives it its age.
fn join_parts(take parts: List<Session>, edit rejected: List<Rejection>) -> Session {
  claim result.runs.sum(run => run.size) + rejected.size
    == sample_count(old parts) + old rejected.size

  parts.sort_by(each => (each.runs.sum(run => run.size), -each.age))
  var session = parts.pop() else panic("a session has a part")
  for i, other in parts {
    invariant session.runs.sum(run => run.size) + rejected.size + sample_count(parts[i..])
      == sample_count(old parts) + old rejected.size

    if (other.age - session.age).abs() <= max_age_gap {
      session.runs.extend(other.runs)
    } else {
      for run in other.runs {
        for row in run.start..run.end() {
          rejected.push(Rejection { row, reason: :conflicting_age })
        }
      }
    }
  }

  session
}

fn Gathered.settle_ages(take self) -> Corpus {
  claim result.row_count == old @row_count

  Gathered { row_count, samples: columns, sessions, rejected, .. } = take self
  var groups = Map<(Text, Text, Size?), List<Session>>()
  spec all = sessions
  for i, session in take sessions {
    invariant groups.values().sum(each => sample_count(each)) == sample_count(all[..i])

    age: Size? = if session.label.is_empty() { session.age } else { none }
    groups.get_or_insert((session.speaker, session.label, age), []).push(session)
  }

  var joined = List<Session>(), all_rejected = rejected
  spec grouped = groups.values()
  for i, (_, parts) in take groups.into_list() {
    invariant sample_count(joined)
        + all_rejected.size
        + grouped[i..].sum(each => sample_count(each))
      == row_count

    prove identical(parts, grouped[i])
    joined.push(join_parts(parts, edit all_rejected))
  }

  Corpus { row_count, samples: columns, sessions: joined, rejected: all_rejected }
}

type Batches { input: io.Reader, lines: streams.LineReader }

fn Batches.next(edit self) -> List<u8>? {
  if @lines.next(() => @input.next()) { @lines.take_line_with_ending() } else { none }
}

// Batches of lines are parsed on all cores, and the text isn't kept.
pub fn Corpus.read(take input: io.Reader, targets: Targets, batch_bytes: Size = 1 << 22) -> Corpus {
  columns = Columns.of(input.read_line() else fail HeaderError.unreadable)
  (gathered, _) = cores.fold_stream(
    Batches { input, lines: streams.LineReader.new_batching(system.no_limit, batch_bytes) },
    Batches.next,
    :in_order,
    Gathered {},
    text => read_batch(text, columns, targets),
    (edit whole, take batch) => whole.append(batch),
  )

  gathered.settle_ages()
}
