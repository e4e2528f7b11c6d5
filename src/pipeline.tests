import sim
import system { FakeDisk }
import ./bilingual { Thresholds }
import ./normalize { Screening }
import ./reports { Destination }
import ./stitching { Scattered }
import ./summary
import ./tables

with Fs, Disk, FileInfo, FileControl = FakeDisk.new()

const header = "speaker,session,age_months,language,vowel,f1,f2\n"

fn adults() -> Targets {
  Targets.read("language,vowel,f1,f2\nen,i,300,2300\nes,i,280,2200")
}

fn settings() -> Settings {
  Settings {
    targets: adults().all,
    vowel_labels: tables.vowel_labels(adults().all),
    screening: Screening { minimum: 3, max_stray: 2.5 },
    band_months: 12,
    thresholds: Thresholds { apart_below: 0.5, significance: 0.05 },
    min_speakers: 1,
  }
}

fn input_of(lines: Str, batch_bytes: Size, columns: Str = header) -> Input {
  io.save("in.csv", "{columns}{lines}")
  Input.open("in.csv", adults(), batch_bytes)
}

fn written() -> Text {
  ["kept", "rejected", "sessions", "bilingual"].map(name => io.read_text("out/{name}.csv")).join("")
}

fn listed_lines() -> List<Int> {
  text = io.read_text("out/kept.csv") + io.read_text("out/rejected.csv")
  text.lines().filter_map(line => line.cut(',').0.to_int()).sorted()
}

fn streamed(input: Input) -> Text {
  totals = Destination("out", ["in.csv"])
    .replace_all(drafts => summary.accounting(input.study_streamed(settings(), drafts)))
  totals + written()
}

fn held_whole(lines: Str) -> Text { in_jobs(input_of(lines, 1).read_whole(), samples_per_job) }

fn in_jobs(whole: Corpus, job_size: Size) -> Text {
  totals = Destination("out", ["in.csv"])
    .replace_all(drafts => summary.accounting(study_whole(whole, settings(), drafts, job_size)))
  totals + written()
}

fn any_line(session: Int) -> Text {
  if Sim.below(8) == 7 { return sim.one_of(["\n", "a,0,36,en,i,NA,2900\n"]) }
  (age, language) = (sim.one_of([36, 36, 36, 37, 40]), sim.one_of(["en", "es"]))
  "a,{session},{age},{language},i,{100 + Sim.below(700)},{2500 + Sim.below(500)}\n"
}

test "streaming gives what holding every sample gives" (batch_bytes: u8) {
  var lines = ""
  for session in 0..Sim.below(5) {
    for _ in 0..Sim.below(16) { lines.add(any_line(session)) }
  }

  trace(lines)
  found = streamed(input_of(lines, Int(batch_bytes) + 10))
  expect found == held_whole(lines)
  expect found.starts_with("{lines.count("\n")} sample")
  expect listed_lines() == List.filled_by(lines.count("\n"), row => row + 2)
}

test "a session is never split, wherever its rows turn up again" (batch_bytes: u8) {
  var lines = "", session = 0
  for _ in 0..30 {
    if Sim.below(6) == 5 { session = Sim.below(4) }
    lines.add(any_line(session))
  }

  trace(lines)
  found = streamed(input_of(lines, Int(batch_bytes) + 10)) catch Scattered(_) { return }
  expect found == held_whole(lines)
}

test "a session gets the median of the lab's scales, wherever its rows and batches are" (
  batch_bytes: u8,
) {
  is_in_order = each(true, false)
  var lines = "", session = 0, given = Map<Text, List<Text>>()
  for _ in 0..20 {
    if Sim.below(4) == 3 {
      session = if is_in_order { session + 1 } else { Sim.below(4) }
    }

    (age, f1) = (sim.one_of([36, 37]), sim.one_of(["400", "400", "NA", "90"]))
    scale = sim.one_of(["", "", "", "0.9000", "1.6000", "1.70000000"])
    lines.add("a,{session},{age},{sim.one_of(["en", "es"])},i,{f1},2900,{scale}\n")
    if scale != "" { given.get_or_insert("{session}", []).push(scale[..6]) }
  }

  trace(lines)
  size = Int(batch_bytes) + 10
  input = input_of(lines, size, "{header.trim()},scale\n")
  found = some(streamed(input)) catch Scattered(_) { none }
  whole = in_jobs(input.read_whole(size), samples_per_job)
  expect found == whole or (found is none and not is_in_order)
  for row in io.read_text("out/sessions.csv").lines() {
    cells = row.split(',').list()
    scales = given.get(cells[1]) else continue
    expect cells[5] == scales.sorted()[(scales.size - 1) / 2]
    expect cells[6] == if Set.of(scales).size > 1 { "lab_differs" } else { "lab" }
  }
}

fn both_speakers(vowel: Str) -> Text { "a,1,36,{vowel}\n".repeat(3) + "b,1,36,{vowel}\n".repeat(3) }

// Alone, the English would have a scale of 1.2, and the Spanish 1.4.
const english_first = both_speakers("en,i,360,2760") + both_speakers("es,i,392,3080")

test "a file with its English first isn't streamed, wherever its batches end" {
  expect streamed(input_of(english_first, each(1..english_first.size))) fails Scattered {}
}

test "a file with its English first gets one scale for each session" {
  expect held_whole(english_first) == streamed(input_of(english_first, english_first.size))
  expect io.read_text("out/sessions.csv").lines()[1..]
    == ["a,1,36,6,0,1.3000,estimate", "b,1,36,6,0,1.3000,estimate"]
}

const three_sessions =
  ["0", "1", "2"].map(label => "a,{label},36,en,i,400,2900\n".repeat(3)).join("")

test "cores may finish their batches in any order" {
  expected = held_whole(three_sessions)
  input = input_of(three_sessions, 40)
  simulate(() => {
    found = streamed(input) catch e {
      expect e is not Scattered(_)
      return
    }

    expect found == expected
  })
}

test "cores may finish a whole corpus's jobs in any order" {
  expected = held_whole(three_sessions)
  whole = input_of(three_sessions, 1).read_whole()
  expect in_jobs(whole, job_size: 1) == expected
  simulate(() => {
    found = in_jobs(whole, job_size: 1) catch io.Error(_) { return }
    expect found == expected
  })
}

test "samples that fail partway leave the earlier reports as they were" {
  _ = held_whole(three_sessions)
  (before, names) = (written(), io.list_names("out"))
  input = input_of(three_sessions, 40)
  io.open_to_write("in.csv").resize(200)
  expect streamed(input) fails Unreadable { .. }
  expect (written(), io.list_names("out")) == (before, names)
}

test "a file that's still being written isn't reported in part" {
  input = input_of(three_sessions[..100], 40)
  io.open_to_write("in.csv").add(three_sessions[100..])
  expect streamed(input) fails Unreadable { .. }
}

test "samples that change in any way once they're opened are refused, streamed or whole" {
  input = input_of(three_sessions, 40)
  _ = tasks.sleep(1s)
  lines = three_sessions.replace("400", each("400", "410")).repeat(2)
  size = three_sessions.size + each(-30..=30)
  file = io.open_to_write("in.csv")
  file.write_at(header.size, lines)
  file.resize(header.size + size)

  expect streamed(input) fails Unreadable { .. }
  expect input.read_whole() fails Unreadable { .. }
}

// Their kept.csv is large enough to have space reserved for it, and their sessions.csv is over 1
// MB.
fn bulky_sessions() -> Corpus {
  speaker = "a".repeat(10_000)
  lines = List.filled_by(150, label => "{speaker},{label},36,en,i,400,2900\n".repeat(3))
  input_of(lines.join(""), 1).read_whole()
}

test "a disk with 17 MB free takes 6 MB of reports" {
  whole = bulky_sessions()
  Fs.free_bytes = 17 << 20
  expect in_jobs(whole, job_size: 30).starts_with("450 samples: 450 kept")
}
