// Keeps the folder of reports. A run writes hidden drafts, and only then takes out the earlier
// run's reports and puts its own in their place. So samples that can't be read cost nothing.
import io
import system
import tasks
import ./tables

// The files that a run leaves, in order. The summary is last, so it marks a finished run.
pub table Report  | file: Str             | header: Str? {
  kept            | "kept.csv"            | tables.kept_header
  rejected        | "rejected.csv"        | tables.rejected_header
  sessions        | "sessions.csv"        | tables.sessions_header
  vowels          | "vowels.csv"          | tables.vowels_header
  overlap         | "overlap.csv"         | tables.overlap_header
  bilingual       | "bilingual.csv"       | tables.bilingual_header
  speakers_by_age | "speakers_by_age.csv" | tables.speakers_by_age_header
  children        | "children.csv"        | tables.children_header
  charts          | "charts.svg"          | none
  summary         | "summary.txt"         | none
}

// Returns where a CSV report's rows start in its file, which is after the header's line.
pub fn Report.rows_start(self) -> Size {
  (@header else panic("only a CSV report has rows")).size + 1
}

fn Report.path(self, folder: Path) -> Path { "{folder}/{@file}" }
fn Report.draft_path(self, folder: Path) -> Path { "{folder}/.{@file}.draft" }

// An empty file here holds the report's permissions, from its removal until a new one is in place.
// It means nothing while the report is there, since it may then be out of date or half made.
fn Report.stand_in_path(self, folder: Path) -> Path { "{folder}/.{@file}.permissions" }

// There's a file for each Report.
pub type Drafts { folder: Path, files: List<io.File> }

pub fn Drafts.add(self, report: Report, text: [u8]) { @files[Int(report)].add(text) }

// This comes before any rows. The drafts aren't made with their headers, since a full disk may have
// no room for those until `make_room`.
pub fn Drafts.write_headers(self) {
  for report in Report.all {
    if report.header is some(header) { @add(report, "{header}\n") }
  }
}

pub fn Drafts.write_at(self, report: Report, at: Size, text: [u8]) {
  @files[Int(report)].write_at(at, text)
}

// Sets aside disk space, which makes a large file quicker to write. Returns false if
// the disk can't, and writes then find their own space or fail.
pub fn Drafts.reserve(self, report: Report, from: Size, to: Size) -> Bool {
  system.Disk.reserve(@files[Int(report)].handle, from, to - from) is :done
}

pub fn Drafts.resize(self, report: Report, size: Size) { @files[Int(report)].resize(size) }

pub fn Drafts.canceled(self) -> io.Error { io.error(@folder, :canceled) }

// The disk takes about as long over kept.csv as it takes to work out, so the two go on together.
fn Drafts.keep_syncing(self) {
  while tasks.sleep(2ms) is :woke {
    tasks.uncanceled(forever, () => @files[Int(Report.kept)].sync())
  }
}

fn leave_stand_ins(folder: Path) {
  present = Report.all.filter(report => io.exists(report.path(folder)))
  for report in present {
    io.remove(report.stand_in_path(folder), durable: false)
    io.create_new(report.stand_in_path(folder), replacing: report.path(folder)).close()
  }

  // A power cut mustn't keep a report's removal, and lose its stand-in or that one's mode.
  io.sync_all(present.map(report => report.stand_in_path(folder)) + [folder])
}

// If a run is cut short after this, nothing that an earlier one wrote can be taken for its work.
fn remove_reports(folder: Path) {
  leave_stand_ins(folder)
  for report in reverse Report.all { io.remove(report.path(folder)) }
}

// Frees the earlier reports' space now, for a run that has already read all its samples.
pub fn Drafts.make_room(self) { remove_reports(@folder) }

fn remove_drafts(folder: Path) {
  for report in Report.all { io.remove(report.draft_path(folder), durable: false) }
}

fn Report.create_draft(self, folder: Path) -> io.File {
  earlier = if io.exists(@path(folder)) { @path(folder) } else { @stand_in_path(folder) }
  io.create_new(@draft_path(folder), replacing: earlier)
}

fn draft_and_replace<E>(folder: Path, fill: fn(Drafts) -> Text fails E | io.Error) -> Text
    fails E | io.Error {
  remove_drafts(folder)
  drafts = Drafts { folder, files: Report.all.map(report => report.create_draft(folder)) }

  (text, _) = tasks.all(
    () => {
      filled = fill(drafts)
      tasks.cancel_siblings()
      filled
    },
    () => drafts.keep_syncing(),
  )

  _ = tasks.all(
    () => remove_reports(folder),
    () => tasks.each_index(drafts.files.size, i => drafts.files[i].sync()),
  )
  for file in take drafts.files { file.close() }
  for report in Report.all {
    io.rename(report.draft_path(folder), report.path(folder))
    io.remove(report.stand_in_path(folder), durable: false)
  }

  text
}

// An input is one of the files that a run writes or removes.
pub data WouldOverwrite {}

fn would_overwrite(input: Path, folder: Path) -> Bool {
  Report.all.any(report => {
    io.is_same_file(input, report.path(folder))
      or io.is_same_file(input, report.draft_path(folder))
      or io.is_same_file(input, report.stand_in_path(folder))
  })
}

// A file has a report's name, but may be the one that a pipe's input came from.
pub data NotAReport { file: Text }

fn is_empty_or_headed(path: Path, header: Str) -> Bool {
  stat = io.stat(path) else return true
  if stat.kind is not :file or stat.size == 0 { return true }  // Only a file is ever replaced.
  start = io.open(path).read_exact(0, min(stat.size, header.size + 2)) else return false
  ending = start.strip_prefix(header) else return false
  ending.is_empty() or ending.starts_with("\n") or ending.starts_with("\r\n")
}

// A pipe doesn't say which file it comes from, so this goes by what the files hold. One that can't
// be read may hold anything.
fn check_headers(folder: Path) {
  for report in Report.all {
    header = report.header else continue
    may_go = is_empty_or_headed(report.path(folder), header) catch _ { false }
    if not may_go { fail NotAReport { file: report.file } }
  }
}

// A folder that reports may be written to. Two guards keep them from overwriting an input. `new`
// goes by the inputs' paths. If one `is_piped`, `replace_all` also goes by what the files hold.
pub type Destination { folder: Path, is_piped: Bool }

// A terminal or a socket counts too, since it also hides where its input comes from.
fn is_pipe(input: Path) -> Bool { io.stat(input)?.kind != :file }

pub fn Destination.new(folder: Path, inputs: [Path]) -> Destination {
  if inputs.any(input => would_overwrite(input, folder)) { fail WouldOverwrite {} }
  Destination { folder, is_piped: inputs.any(is_pipe) }
}

// Replaces the folder's reports with those that `fill` writes, and returns what that returns. A
// pipe has to have ended by now, since whatever feeds it may also be filling a file here.
pub fn Destination.replace_all<E>(self, fill: fn(Drafts) -> Text fails E | io.Error) -> Text
    fails E | io.Error | NotAReport {
  io.make_folders(@folder)
  _lock = io.lock("{@folder}/")
  if @is_piped { check_headers(@folder) }
  draft_and_replace(@folder, fill) catch e {
    remove_drafts(@folder) catch _ {}  // The first failure is the one to report.
    fail e
  }
}
