// The reports keep their permissions, even through runs that are cut short.
import file_details
import io
import random
import server/scenarios { main_host, run_command, write_file }
import ../main {
  files_in_out, most_changes, piped_arguments, printed_with, run_piped, usual_arguments,
  with_inputs,
}
import ../reports
import ./fixtures { i_and_u_targets, same_u }

fn mode_of(report: reports.Report) -> Int? {
  main_host().run_function(() => file_details.metadata("out/{report.file}", follow: false)?.mode)
}

fn set_mode(report: reports.Report, mode: Int) {
  main_host().run_function(() => {
    file_details.chmod("out/{report.file}", mode)
    io.sync("out/{report.file}")
  })
}

test "private reports are still private after a piped run that couldn't write" with scenarios {
  with_inputs(same_u, i_and_u_targets, () => {
    _ = printed_with("")
    for report in reports.Report.all { set_mode(report, 0o600) }
    main_host().edit_disk(disk => { disk.max_file_size = 10 })
    expect run_piped(same_u).exit_code == 3

    main_host().edit_disk(disk => { disk.max_file_size = 1 << 20 })
    _ = printed_with("")
    for report in reports.Report.all { expect mode_of(report) == 0o600 }
  })
}

type Mishap = kill | disk_error | power_cut

// A run that meets a mishap `after` that many changes, unless it finishes first.
data Attempt { is_piped: Bool, mishap: Mishap, after: Int }

fn Attempt.run(self) {
  write_file("/dev/stdin", same_u)
  start = main_host().edit_disk(disk => {
    // One error may only cost a new file its mode, and the run then goes on. Two in a row end it.
    if @mishap is :disk_error {
      disk.failing_changes = [@after, 0]
    } else {
      disk.snapshot_at = @after
    }

    disk.changes_tried
  })

  _ = run_command(if @is_piped { piped_arguments } else { usual_arguments })
  end = main_host().edit_disk(disk => {
    tried = disk.changes_tried
    if @mishap is not :disk_error { disk = disk.at_snapshot() }
    if @mishap is :power_cut { disk.restart(@after) }
    (disk.failing_changes, disk.snapshot_at) = ([], -1)
    tried
  })

  expect end - start < most_changes
}

// Leaves out children.csv, as a folder that never had it. Returns the mode that each should get.
fn write_earlier_reports() -> List<Int> {
  var modes = List<Int>()
  for i, report in reports.Report.all {
    modes.push(if report is :children { 0o644 } else { [0o600, 0o640, 0o400, 0o664][i % 4] })
    if report is :children { continue }
    write_file("out/{report.file}", "")
    set_mode(report, modes[i])
  }

  modes
}

fn expect_next_run_to_give(modes: [Int]) {
  _ = printed_with("")
  expect reports.Report.all.filter_map(mode_of) == modes
  expect files_in_out().size == reports.Report.all.size
}

test "each report keeps its permissions, wherever a run is cut short" with scenarios {
  set_time_limit(120s)
  attempt = Attempt {
    is_piped: each(false, true),
    mishap: each(Mishap.all),
    after: each(0..most_changes),
  }

  with_inputs(same_u, i_and_u_targets, () => {
    modes = write_earlier_reports()
    attempt.run()
    expect_next_run_to_give(modes)
  })
}

test "each report gets the permissions that it last had, however many runs were cut short" (
  seed: u32,
) with scenarios {
  var rng = random.new(seed)
  with_inputs(same_u, i_and_u_targets, () => {
    var modes = write_earlier_reports()
    for _ in 0..5 {
      Attempt {
        is_piped: rng.below(2) == 0,
        mishap: Mishap.all[rng.below(3)],
        after: rng.below(most_changes),
      }.run()

      for i, report in reports.Report.all {
        expect (mode_of(report) else continue) == modes[i]
        if rng.below(3) > 0 { continue }
        modes[i] = [0o600, 0o640, 0o666][rng.below(3)]
        set_mode(report, modes[i])
      }
    }

    expect_next_run_to_give(modes)
  })
}
