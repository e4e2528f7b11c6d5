// These tests run the real main on a simulated machine.
import file_details
import io
import random
import server/scenarios {
  CommandResult, check_concurrent, main_host, read_file, run_command, write_file,
}
import ./end_to_end/fixtures {
  apart, far_i_targets, full_header, header, i_and_u_targets, mixed_rows, near_i_targets, same_u,
  scale_header, scaled, session,
}
import ./end_to_end/wording { listing, no_pair, one_pair_apart, scales_warning, summary_of }

pub const usual_arguments = "in.csv --targets adults.csv --min-samples 3 --out out"

// A simulated machine has a device in place of the pipe, which a test fills by `write_file`.
pub const piped_arguments = "/dev/stdin --targets adults.csv --min-samples 3 --out out"

// Runs the scene on a machine that has just these two files, as in.csv and adults.csv.
pub fn with_inputs(samples: Str, adults: Str, scene: fn()) {
  files = [("in.csv", samples.bytes), ("adults.csv", adults.bytes)]
  scenarios.run(main, autostart: false, files: files, scene)
}

// Runs the command with `options` after the usual ones, and expects it to succeed.
pub fn printed_with(options: Str) -> Text {
  result = run_command("{usual_arguments} {options}".trim())
  expect result.exit_code == 0 and result.stderr == ""
  result.stdout
}

pub fn run_piped(samples: Str) -> CommandResult {
  write_file("/dev/stdin", samples)
  run_command(piped_arguments)
}

pub fn refusal(message: Str) -> CommandResult {
  CommandResult { exit_code: 2, stderr: "vowelspace: {message}\n" }
}

pub fn text_of(file: Str) -> Text {
  read_file("out/{file}") else panic("the report wasn't written")
}

// Returns a report's rows, without its header.
pub fn rows_of(file: Str) -> List<Text> { text_of(file).lines()[1..].map(line => copy line) }

pub fn chart() -> Text { text_of("charts.svg") }

pub fn files_in_out() -> Map<Text, List<u8>> {
  var files = main_host().edit_disk(disk => copy disk.files)
  files.retain((path, _) => path.starts_with("out/"))
  files
}

// A run makes fewer changes to the disk than this, even if it clears up after a killed one.
pub const most_changes = 210

test "an input is never overwritten" (report: reports.Report) with scenarios {
  with_inputs(header, near_i_targets, () => {
    write_file(report.file, header)
    expect run_command("{report.file} --targets adults.csv --min-samples 3 --out .")
      == refusal("a report would overwrite an input, so choose another --out")
    expect read_file(report.file) == header
  })
}

test "the targets are never overwritten" (report: reports.Report) with scenarios {
  with_inputs(header, near_i_targets, () => {
    write_file(report.file, near_i_targets)
    expect run_command("in.csv --targets {report.file} --min-samples 3 --out .")
      == refusal("a report would overwrite an input, so choose another --out")
    expect read_file(report.file) == near_i_targets
  })
}

test "a disk that fails never leaves old reports among new ones" with scenarios {
  set_time_limit(120s)
  with_inputs(header + mixed_rows, near_i_targets, () => {
    var unreported = 0
    for changes_before_failure in 0..=most_changes {
      expect run_command(usual_arguments).exit_code == 0
      for report in reports.Report.all { write_file("out/{report.file}", "old") }
      main_host().edit_disk(disk => { disk.failing_changes = [changes_before_failure] })
      exit_code = run_command(usual_arguments).exit_code
      has_failed = main_host().edit_disk(disk => disk.failing_changes.take().is_empty())

      left = reports.Report.all.filter_map(report => read_file("out/{report.file}"))
      stale = left.count(text => text == "old")
      expect stale == 0 or stale == left.size
      expect read_file("out/summary.txt") is none or left.size == reports.Report.all.size
      expect (exit_code == 3 and has_failed)
        or (exit_code == 0 and stale == 0 and left.size == reports.Report.all.size)

      if has_failed and exit_code == 0 { unreported += 1 }
      if changes_before_failure == most_changes { expect not has_failed }  // So each was tried.
    }

    // A draft or a stand-in that can't be given its permissions stays private, and the run goes on.
    expect unreported == 2 * reports.Report.all.size
  })
}

test "the disk needs room for only one run's reports" with scenarios {
  with_inputs(header + mixed_rows, near_i_targets, () => {
    first = run_command(usual_arguments)
    main_host().edit_disk(disk => { disk.free_bytes = 100 })
    second = run_command(usual_arguments)
    expect second.exit_code == 0 and second.stdout == first.stdout
  })
}

test "large reports are written on any disk that has room for them" with scenarios {
  set_time_limit(120s)
  speaker = "a".repeat(10_000)
  rows = List.filled_by(300, age => "{speaker},{age},en,i,400,2900\n".repeat(3)).join("")
  spare = each(0..8) << 20
  with_inputs(header + rows, near_i_targets, () => {
    expected = run_command("in.csv --targets adults.csv --min-samples 3 --out roomy")
    needed = reports.Report.all.filter_map(report => read_file("roomy/{report.file}")?.size).sum()
    main_host().edit_disk(disk => { disk.free_bytes = needed + spare })
    expect run_command(usual_arguments) == expected
    for report in reports.Report.all {
      expect read_file("out/{report.file}") == read_file("roomy/{report.file}")
    }
  })
}

test "a hidden file that a killed run left is cleared away, unless it's an input" with scenarios {
  hidden = "out/.kept.csv.{each("draft", "permissions")}"
  with_inputs(header + mixed_rows, near_i_targets, () => {
    write_file(hidden, header)
    expect run_command("{hidden} --targets adults.csv --min-samples 3 --out out")
      == refusal("a report would overwrite an input, so choose another --out")
    expect run_command(usual_arguments).exit_code == 0
    expect rows_of("kept.csv").size == 3 and read_file(hidden) is none
  })
}

test "a reader that stops early ends the run quietly, with its reports in place" with scenarios {
  with_inputs(header + mixed_rows, near_i_targets, () => {
    process = scenarios.start_command(usual_arguments, has_piped_output: true)
    process.close_output()
    expect process.wait_for_exit(10s) == 141 and process.stderr() == ""
    expect read_file("out/summary.txt") is not none
  })
}

test "two runs into one folder take turns" with scenarios {
  set_time_limit(120s)
  other_arguments = "in.csv --targets adults.csv --min-samples 4 --out out"
  with_inputs(
    header + mixed_rows,
    near_i_targets,
    () => check_concurrent(usual_arguments, other_arguments),
  )
}

const ana = session("ana,40", apart)

const ben = """
  ben,41,en,i,497,3318
  ben,41,en,i,553,3332
  ben,41,en,i,525,3514
  ben,41,es,i,504,3290
  ben,41,es,i,560,3304
  ben,41,es,i,532,3486

  """

test "a bad scale rejects its sample, after a bad formant and before the screens" with scenarios {
  rows = scaled(ana, ["1.3"])
    + scaled(ben, ["NA", "0", "-1.4", "0.49", "3.01", `"1,4"`])
    + "ben,41,es,a,NA,2030,NA\nben,41,es,a,100,2030,9\n"
  with_inputs(scale_header + rows, far_i_targets, () => {
    expect printed_with("--apart-below 0.2") == summary_of(
      totals: """
        14 samples: 6 kept, 8 rejected
          1 bad_formant: F1 or F2 isn't a number
          7 bad_scale: its scale isn't a number from 0.5 to 3
        """,
      overlaps: one_pair_apart,
      speakers: one_pair_apart,
      apart_below: "0.2",
    )
  })
}

// What's printed for two sessions in one band, with `--apart-below 0.2`.
fn twelve_kept(overlap: Str, speakers: Str, children: Str? = none) -> Text {
  summary_of(
    totals: "12 samples: 12 kept, 0 rejected",
    overlaps: listing("""
                       36-47mo
      en /i/ ~ es /i/  {overlap}
      """),
    speakers: listing("""
                       36-47mo
      en /i/ ~ es /i/  {speakers}
      """),
    children: children,
    apart_below: "0.2",
  )
}

test "the lab's scale is used in place of the estimate" with scenarios {
  with_inputs(scale_header + scaled(ana, ["1.1"]) + scaled(ben, ["1.6"]), far_i_targets, () => {
    expect printed_with("--apart-below 0.2") == twelve_kept("0.38", "1/2")
    expect rows_of("sessions.csv") == ["ana,,40,6,0,1.1000,lab", "ben,,41,6,0,1.6000,lab"]
  })
}

test "an empty cell, or one of spaces, gives no scale" with scenarios {
  with_inputs(scale_header + scaled(ana, [""]) + scaled(ben, ["  "]), far_i_targets, () => {
    expect printed_with("--apart-below 0.2") == twelve_kept("0.57", "1/2")
  })
}

fn all_reports() -> List<Text?> {
  _ = printed_with("")
  reports.Report.all.map(report => read_file("out/{report.file}"))
}

test "a column of empty scales changes no report" with scenarios {
  rows = "{ana}{ben}cai,40,en,i,NA,3000\n{mixed_rows}"
  with_inputs(header + rows, far_i_targets, () => {
    without = all_reports()
    write_file("in.csv", scale_header + scaled(rows, ["", " ", `""`]))
    expect all_reports() == without
  })
}

test "a file can hold measured and unmeasured children, with the column anywhere" with scenarios {
  rows = ana.replace("ana", `"1.7",ana`) + ben.replace("ben", ",ben")
  with_inputs("Scale,{header}{rows}", far_i_targets, () => {
    expect printed_with("--apart-below 0.2") == twelve_kept("0.38", "1/2")
    expect rows_of("sessions.csv") == ["ana,,40,6,0,1.7000,lab", "ben,,41,6,0,1.4289,estimate"]
  })
}

test "each of a child's sessions has its own scale" with scenarios {
  rows = scaled(ana, ["1.45"]) + scaled(ben.replace("ben,41", "ana,46"), [" 12e-1 "])
  with_inputs(scale_header + rows, far_i_targets, () => {
    merged = listing("""
                       always apart  separated  merged  never apart  median age at separation
      en /i/ ~ es /i/  0             0          1       0            -
      """)

    expect printed_with("--apart-below 0.2") == twelve_kept("0.37", "0/1", children: merged)
  })
}

test "a measured session is never too small to scale, but is too small to compare" with scenarios {
  rows = """
    cai,42,en,i,160,1400,0.5
    dev,42,en,i,900,4900,3
    eva,42,en,i,420,3500,1.3
    eva,42,es,i,500,3100,1.3
    fay,42,es,i,480,3000,
    fay,42,es,i,510,3150,
    """

  with_inputs(scale_header + rows, far_i_targets, () => {
    expect printed_with("--apart-below 0.2") == summary_of(
      totals: """
        6 samples: 4 kept, 2 rejected
          2 too_few_to_scale: its session has fewer plausible samples than the minimum
        """,
      overlaps: no_pair,
      speakers: no_pair,
      apart_below: "0.2",
    )
  })
}

test "measured samples are screened as any others, by their frequencies as written" with scenarios {
  rows = "{ana}ana,40,en,i,390,1700\nana,40,en,i,390,5001\nana,40,es,a,150,1900"
  with_inputs(scale_header + scaled(rows, ["1.3"]), far_i_targets, () => {
    expect printed_with("--apart-below 0.2") == summary_of(
      totals: """
        9 samples: 7 kept, 2 rejected
          1 f2_out_of_range: no vowel has such an F2
          1 stray: it's too far from the speaker's usual way of saying this vowel
        """,
      overlaps: one_pair_apart,
      speakers: one_pair_apart,
      apart_below: "0.2",
    )
  })
}

test "both languages get one of the lab's scales, if the rows differ or some give none"
    with scenarios {
  (cells, differ) =
    each(("1.2,1.2,1.2,1.6,1.6,1.6", true), (",,,,,1.2", false), ("3,1.1,,1.2,0.5,1.25", true))
  with_inputs(scale_header + scaled(ana, ["1.2"]), far_i_targets, () => {
    var expected = all_reports()
    if differ {
      warned = "0 rejected\n{scales_warning("1 session")}\n"
      expected = expected.map(
        text => text?.replace(",lab\n", ",lab_differs\n").replace("0 rejected\n", warned)
      )
    }

    write_file("in.csv", scale_header + scaled(ana, cells.split(',').list()))
    expect all_reports() == expected
  })
}

test "a session's only scale is used, even if its row is rejected" with scenarios {
  rejected = "ana,40,{each("en,i,NA,3000", "fr,y,400,3000", "en,i,90,3000", "en,i,390,900")},1.7\n"
  var rows = scaled(ana + ben, [""]).lines().map(row => "{row}\n")
  rows.insert(each(0, 3, 12), rejected)
  with_inputs(scale_header + rows.join(""), far_i_targets, () => {
    expect printed_with("").starts_with("13 samples: 12 kept, 1 rejected\n")
    expect rows_of("sessions.csv").map(row => row.split(',').list()[5..].join(","))
      == ["1.7000,lab", "1.4289,estimate"]
  })
}

test "an unreadable row's scale neither adds a session to the reports nor moves one"
    with scenarios {
  rows = scaled("cai,40,en,i,NA,3000\nben,41,en,i,NA,3000\n{ana}{ben}dee,40,en,i,90,3000", ["1.3"])
  with_inputs(scale_header + rows, far_i_targets, () => {
    _ = printed_with("")
    expect rows_of("sessions.csv")
      == ["ana,,40,6,0,1.3000,lab", "ben,,41,6,0,1.3000,lab", "dee,,40,0,1,1.3000,lab"]
  })
}

test "a scale counts across a month's end, but not from a row whose age conflicts" with scenarios {
  f1 = each("390", "NA")
  rows = scaled(session("ana,v1,40", apart), [""])
    + "ana,v1,41,en,i,{f1},3500,1.7\nana,v1,60,en,i,{f1},3500,1.1\n"
  with_inputs(full_header + rows, far_i_targets, () => {
    _ = printed_with("")
    expect rows_of("sessions.csv") == ["ana,v1,40,{6 + Int(f1 != "NA")},0,1.7000,lab"]
  })
}

table Pipe | inputs: Str                       | text: Str {
  samples  | "/dev/stdin --targets adults.csv" | same_u
  targets  | "in.csv --targets /dev/stdin"     | i_and_u_targets
}

fn Pipe.run(self) -> CommandResult {
  write_file("/dev/stdin", @text)
  run_command("{@inputs} --min-samples 3 --out out")
}

fn not_a_report(file: Str) -> CommandResult {
  refusal(
    "{file} may be the piped input, since that report's header wasn't found in it. "
      + "Move it, or choose another --out"
  )
}

test "measurements that are piped from a file with a report's name are left alone" with scenarios {
  with_inputs(same_u, i_and_u_targets, () => {
    write_file("out/vowels.csv", i_and_u_targets.replace(",", ";"))
    expect Pipe.targets.run() == not_a_report("vowels.csv")

    write_file("out/vowels.csv", same_u)
    expect Pipe.samples.run() == not_a_report("vowels.csv")
    by_name = run_command("out/vowels.csv --targets adults.csv --min-samples 3 --out new")
    expect by_name.stdout
      == summary_of(
        totals: "8 samples: 8 kept, 0 rejected",
        overlaps: listing("""
                           36-47mo
          en /u/ ~ es /u/  1.00
          """),
        speakers: listing("""
                           36-47mo
          en /u/ ~ es /u/  0/1
          """),
      )
  })
}

// What a file with a report's name may hold. # stands for that report's header.
table Contents   | text: Str      | may_go: Bool {
  empty          | ""             | true
  header_alone   | "#"            | true
  rows           | "#\n1,2\n"     | true
  crlf_rows      | "#\r\n1,2\r\n" | true
  samples        | same_u         | false
  blank_line     | "\n"           | false
  late_header    | "\n#\n"        | false
  added_column   | "#,notes\n"    | false
  trailing_space | "# \n"         | false
  stray_cr       | "#\r,notes\n"  | false
  marked         | "\u{feff}#\n"  | false
}

test "a run on a pipe replaces a CSV file only if it's empty or has that report's header" (
  report: reports.Report,
  pipe: Pipe,
) with scenarios {
  with_inputs(same_u, i_and_u_targets, () => {
    expected = run_command(usual_arguments)
    (finished, path) = (files_in_out(), "out/{report.file}")
    written = text_of(report.file)
    for contents in Contents.all {
      write_file(path, contents.text.replace("#", written.cut('\n').0))
      before = files_in_out()
      if contents.may_go or not report.file.ends_with(".csv") {
        expect pipe.run() == expected and files_in_out() == finished
      } else {
        expect pipe.run() == not_a_report(report.file) and files_in_out() == before
        expect run_command(usual_arguments) == expected
      }
    }

    expect finished.size == reports.Report.all.size
  })
}

fn mode_of(report: reports.Report) -> Int? {
  main_host().run_function(() => file_details.metadata("out/{report.file}", follow: false)?.mode)
}

fn set_mode(report: reports.Report, mode: Int) {
  main_host().run_function(() => {
    file_details.chmod("out/{report.file}", mode)
    io.sync("out/{report.file}")
  })
}

test "private reports are still private after a piped run that couldn't write" with scenarios {
  with_inputs(same_u, i_and_u_targets, () => {
    _ = printed_with("")
    for report in reports.Report.all { set_mode(report, 0o600) }
    main_host().edit_disk(disk => { disk.max_file_size = 10 })
    expect run_piped(same_u).exit_code == 3

    main_host().edit_disk(disk => { disk.max_file_size = 1 << 20 })
    _ = printed_with("")
    for report in reports.Report.all { expect mode_of(report) == 0o600 }
  })
}

type Mishap = kill | disk_error | power_cut

// A run that meets a mishap `after` that many changes, unless it finishes first.
data Attempt { is_piped: Bool, mishap: Mishap, after: Int }

fn Attempt.run(self) {
  write_file("/dev/stdin", same_u)
  start = main_host().edit_disk(disk => {
    // One error may only cost a new file its mode, and the run then goes on. Two in a row end it.
    if @mishap is :disk_error {
      disk.failing_changes = [@after, 0]
    } else {
      disk.snapshot_at = @after
    }

    disk.changes_tried
  })

  _ = run_command(if @is_piped { piped_arguments } else { usual_arguments })
  end = main_host().edit_disk(disk => {
    tried = disk.changes_tried
    if @mishap is not :disk_error { disk = disk.at_snapshot() }
    if @mishap is :power_cut { disk.restart(@after) }
    (disk.failing_changes, disk.snapshot_at) = ([], -1)
    tried
  })

  expect end - start < most_changes
}

// Leaves out children.csv, as a folder that never had it. Returns the mode that each should get.
fn write_earlier_reports() -> List<Int> {
  var modes = List<Int>()
  for i, report in reports.Report.all {
    modes.push(if report is :children { 0o644 } else { [0o600, 0o640, 0o400, 0o664][i % 4] })
    if report is :children { continue }
    write_file("out/{report.file}", "")
    set_mode(report, modes[i])
  }

  modes
}

fn expect_next_run_to_give(modes: [Int]) {
  _ = printed_with("")
  expect reports.Report.all.filter_map(mode_of) == modes
  expect files_in_out().size == reports.Report.all.size
}

test "each report keeps its permissions, wherever a run is cut short" with scenarios {
  set_time_limit(120s)
  attempt = Attempt {
    is_piped: each(false, true),
    mishap: each(Mishap.all),
    after: each(0..most_changes),
  }

  with_inputs(same_u, i_and_u_targets, () => {
    modes = write_earlier_reports()
    attempt.run()
    expect_next_run_to_give(modes)
  })
}

test "each report gets the permissions that it last had, however many runs were cut short" (
  seed: u32,
) with scenarios {
  var rng = random.new(seed)
  with_inputs(same_u, i_and_u_targets, () => {
    var modes = write_earlier_reports()
    for _ in 0..5 {
      Attempt {
        is_piped: rng.below(2) == 0,
        mishap: Mishap.all[rng.below(3)],
        after: rng.below(most_changes),
      }.run()

      for i, report in reports.Report.all {
        expect (mode_of(report) else continue) == modes[i]
        if rng.below(3) > 0 { continue }
        modes[i] = [0o600, 0o640, 0o666][rng.below(3)]
        set_mode(report, modes[i])
      }
    }

    expect_next_run_to_give(modes)
  })
}
