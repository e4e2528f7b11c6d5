// Writing the reports when the disk fails or is nearly full, or something else gets in the way.
import server/scenarios { check_concurrent, main_host, read_file, run_command, write_file }
import ../main { most_changes, usual_arguments, with_inputs }
import ../reports
import ./fixtures { header, mixed_rows, near_i_targets }

test "a disk that fails never leaves old reports among new ones" with scenarios {
  set_time_limit(120s)
  with_inputs(header + mixed_rows, near_i_targets, () => {
    var unreported = 0
    for changes_before_failure in 0..=most_changes {
      expect run_command(usual_arguments).exit_code == 0
      for report in reports.Report.all { write_file("out/{report.file}", "old") }
      main_host().edit_disk(disk => { disk.failing_changes = [changes_before_failure] })
      exit_code = run_command(usual_arguments).exit_code
      has_failed = main_host().edit_disk(disk => disk.failing_changes.take().is_empty())

      left = reports.Report.all.filter_map(report => read_file("out/{report.file}"))
      stale = left.count(text => text == "old")
      expect stale == 0 or stale == left.size
      expect read_file("out/summary.txt") is none or left.size == reports.Report.all.size
      expect (exit_code == 3 and has_failed)
        or (exit_code == 0 and stale == 0 and left.size == reports.Report.all.size)

      if has_failed and exit_code == 0 { unreported += 1 }
      if changes_before_failure == most_changes { expect not has_failed }  // So each was tried.
    }

    // A draft or a stand-in that can't be given its permissions stays private, and the run goes on.
    expect unreported == 2 * reports.Report.all.size
  })
}

test "the disk needs room for only one run's reports" with scenarios {
  with_inputs(header + mixed_rows, near_i_targets, () => {
    first = run_command(usual_arguments)
    main_host().edit_disk(disk => { disk.free_bytes = 100 })
    second = run_command(usual_arguments)
    expect second.exit_code == 0 and second.stdout == first.stdout
  })
}

test "large reports are written on any disk that has room for them" with scenarios {
  set_time_limit(120s)
  speaker = "a".repeat(10_000)
  rows = List.filled_by(300, age => "{speaker},{age},en,i,400,2900\n".repeat(3)).join("")
  spare = each(0..8) << 20
  with_inputs(header + rows, near_i_targets, () => {
    expected = run_command("in.csv --targets adults.csv --min-samples 3 --out roomy")
    needed = reports.Report.all.filter_map(report => read_file("roomy/{report.file}")?.size).sum()
    main_host().edit_disk(disk => { disk.free_bytes = needed + spare })
    expect run_command(usual_arguments) == expected
    for report in reports.Report.all {
      expect read_file("out/{report.file}") == read_file("roomy/{report.file}")
    }
  })
}

test "a reader that stops early ends the run quietly, with its reports in place" with scenarios {
  with_inputs(header + mixed_rows, near_i_targets, () => {
    process = scenarios.start_command(usual_arguments, has_piped_output: true)
    process.close_output()
    expect process.wait_for_exit(10s) == 141 and process.stderr() == ""
    expect read_file("out/summary.txt") is not none
  })
}

test "two runs into one folder take turns" with scenarios {
  set_time_limit(120s)
  other_arguments = "in.csv --targets adults.csv --min-samples 4 --out out"
  with_inputs(
    header + mixed_rows,
    near_i_targets,
    () => check_concurrent(usual_arguments, other_arguments),
  )
}
