// These tests run the real main on a simulated machine.
import file_details
import io
import random
import server/scenarios {
  CommandResult, check_concurrent, main_host, read_file, run_command, write_file,
}
import ./end_to_end/fixtures { header, i_and_u_targets, mixed_rows, near_i_targets, same_u }

pub const usual_arguments = "in.csv --targets adults.csv --min-samples 3 --out out"

// A simulated machine has a device in place of the pipe, which a test fills by `write_file`.
pub const piped_arguments = "/dev/stdin --targets adults.csv --min-samples 3 --out out"

// Runs the scene on a machine that has just these two files, as in.csv and adults.csv.
pub fn with_inputs(samples: Str, adults: Str, scene: fn()) {
  files = [("in.csv", samples.bytes), ("adults.csv", adults.bytes)]
  scenarios.run(main, autostart: false, files: files, scene)
}

// Runs the command with `options` after the usual ones, and expects it to succeed.
pub fn printed_with(options: Str) -> Text {
  result = run_command("{usual_arguments} {options}".trim())
  expect result.exit_code == 0 and result.stderr == ""
  result.stdout
}

pub fn run_piped(samples: Str) -> CommandResult {
  write_file("/dev/stdin", samples)
  run_command(piped_arguments)
}

pub fn refusal(message: Str) -> CommandResult {
  CommandResult { exit_code: 2, stderr: "vowelspace: {message}\n" }
}

pub fn text_of(file: Str) -> Text {
  read_file("out/{file}") else panic("the report wasn't written")
}

// Returns a report's rows, without its header.
pub fn rows_of(file: Str) -> List<Text> { text_of(file).lines()[1..].map(line => copy line) }

pub fn chart() -> Text { text_of("charts.svg") }

pub fn files_in_out() -> Map<Text, List<u8>> {
  var files = main_host().edit_disk(disk => copy disk.files)
  files.retain((path, _) => path.starts_with("out/"))
  files
}

// A run makes fewer changes to the disk than this, even if it clears up after a killed one.
pub const most_changes = 210

test "a disk that fails never leaves old reports among new ones" with scenarios {
  set_time_limit(120s)
  with_inputs(header + mixed_rows, near_i_targets, () => {
    var unreported = 0
    for changes_before_failure in 0..=most_changes {
      expect run_command(usual_arguments).exit_code == 0
      for report in reports.Report.all { write_file("out/{report.file}", "old") }
      main_host().edit_disk(disk => { disk.failing_changes = [changes_before_failure] })
      exit_code = run_command(usual_arguments).exit_code
      has_failed = main_host().edit_disk(disk => disk.failing_changes.take().is_empty())

      left = reports.Report.all.filter_map(report => read_file("out/{report.file}"))
      stale = left.count(text => text == "old")
      expect stale == 0 or stale == left.size
      expect read_file("out/summary.txt") is none or left.size == reports.Report.all.size
      expect (exit_code == 3 and has_failed)
        or (exit_code == 0 and stale == 0 and left.size == reports.Report.all.size)

      if has_failed and exit_code == 0 { unreported += 1 }
      if changes_before_failure == most_changes { expect not has_failed }  // So each was tried.
    }

    // A draft or a stand-in that can't be given its permissions stays private, and the run goes on.
    expect unreported == 2 * reports.Report.all.size
  })
}

test "the disk needs room for only one run's reports" with scenarios {
  with_inputs(header + mixed_rows, near_i_targets, () => {
    first = run_command(usual_arguments)
    main_host().edit_disk(disk => { disk.free_bytes = 100 })
    second = run_command(usual_arguments)
    expect second.exit_code == 0 and second.stdout == first.stdout
  })
}

test "large reports are written on any disk that has room for them" with scenarios {
  set_time_limit(120s)
  speaker = "a".repeat(10_000)
  rows = List.filled_by(300, age => "{speaker},{age},en,i,400,2900\n".repeat(3)).join("")
  spare = each(0..8) << 20
  with_inputs(header + rows, near_i_targets, () => {
    expected = run_command("in.csv --targets adults.csv --min-samples 3 --out roomy")
    needed = reports.Report.all.filter_map(report => read_file("roomy/{report.file}")?.size).sum()
    main_host().edit_disk(disk => { disk.free_bytes = needed + spare })
    expect run_command(usual_arguments) == expected
    for report in reports.Report.all {
      expect read_file("out/{report.file}") == read_file("roomy/{report.file}")
    }
  })
}

test "a reader that stops early ends the run quietly, with its reports in place" with scenarios {
  with_inputs(header + mixed_rows, near_i_targets, () => {
    process = scenarios.start_command(usual_arguments, has_piped_output: true)
    process.close_output()
    expect process.wait_for_exit(10s) == 141 and process.stderr() == ""
    expect read_file("out/summary.txt") is not none
  })
}

test "two runs into one folder take turns" with scenarios {
  set_time_limit(120s)
  other_arguments = "in.csv --targets adults.csv --min-samples 4 --out out"
  with_inputs(
    header + mixed_rows,
    near_i_targets,
    () => check_concurrent(usual_arguments, other_arguments),
  )
}

fn mode_of(report: reports.Report) -> Int? {
  main_host().run_function(() => file_details.metadata("out/{report.file}", follow: false)?.mode)
}

fn set_mode(report: reports.Report, mode: Int) {
  main_host().run_function(() => {
    file_details.chmod("out/{report.file}", mode)
    io.sync("out/{report.file}")
  })
}

test "private reports are still private after a piped run that couldn't write" with scenarios {
  with_inputs(same_u, i_and_u_targets, () => {
    _ = printed_with("")
    for report in reports.Report.all { set_mode(report, 0o600) }
    main_host().edit_disk(disk => { disk.max_file_size = 10 })
    expect run_piped(same_u).exit_code == 3

    main_host().edit_disk(disk => { disk.max_file_size = 1 << 20 })
    _ = printed_with("")
    for report in reports.Report.all { expect mode_of(report) == 0o600 }
  })
}

type Mishap = kill | disk_error | power_cut

// A run that meets a mishap `after` that many changes, unless it finishes first.
data Attempt { is_piped: Bool, mishap: Mishap, after: Int }

fn Attempt.run(self) {
  write_file("/dev/stdin", same_u)
  start = main_host().edit_disk(disk => {
    // One error may only cost a new file its mode, and the run then goes on. Two in a row end it.
    if @mishap is :disk_error {
      disk.failing_changes = [@after, 0]
    } else {
      disk.snapshot_at = @after
    }

    disk.changes_tried
  })

  _ = run_command(if @is_piped { piped_arguments } else { usual_arguments })
  end = main_host().edit_disk(disk => {
    tried = disk.changes_tried
    if @mishap is not :disk_error { disk = disk.at_snapshot() }
    if @mishap is :power_cut { disk.restart(@after) }
    (disk.failing_changes, disk.snapshot_at) = ([], -1)
    tried
  })

  expect end - start < most_changes
}

// Leaves out children.csv, as a folder that never had it. Returns the mode that each should get.
fn write_earlier_reports() -> List<Int> {
  var modes = List<Int>()
  for i, report in reports.Report.all {
    modes.push(if report is :children { 0o644 } else { [0o600, 0o640, 0o400, 0o664][i % 4] })
    if report is :children { continue }
    write_file("out/{report.file}", "")
    set_mode(report, modes[i])
  }

  modes
}

fn expect_next_run_to_give(modes: [Int]) {
  _ = printed_with("")
  expect reports.Report.all.filter_map(mode_of) == modes
  expect files_in_out().size == reports.Report.all.size
}

test "each report keeps its permissions, wherever a run is cut short" with scenarios {
  set_time_limit(120s)
  attempt = Attempt {
    is_piped: each(false, true),
    mishap: each(Mishap.all),
    after: each(0..most_changes),
  }

  with_inputs(same_u, i_and_u_targets, () => {
    modes = write_earlier_reports()
    attempt.run()
    expect_next_run_to_give(modes)
  })
}

test "each report gets the permissions that it last had, however many runs were cut short" (
  seed: u32,
) with scenarios {
  var rng = random.new(seed)
  with_inputs(same_u, i_and_u_targets, () => {
    var modes = write_earlier_reports()
    for _ in 0..5 {
      Attempt {
        is_piped: rng.below(2) == 0,
        mishap: Mishap.all[rng.below(3)],
        after: rng.below(most_changes),
      }.run()

      for i, report in reports.Report.all {
        expect (mode_of(report) else continue) == modes[i]
        if rng.below(3) > 0 { continue }
        modes[i] = [0o600, 0o640, 0o666][rng.below(3)]
        set_mode(report, modes[i])
      }
    }

    expect_next_run_to_give(modes)
  })
}
