// Lemmas about which rows a corpus has.
part of corpus

proof fn none_below_zero(sessions: [Session], row: Int) {
  require row < 0
  claim times_filed(sessions, row) == 0
}

proof fn none_after(sessions: [Session], end: Int, row: Int) {
  require end <= row,
    every session in sessions {
      every run in session.runs { run.size == 0 or run.start + run.size <= end }
    }

  claim times_filed(sessions, row) == 0
}

proof fn is_filed(sessions: [Session], i: Int, j: Int, row: Int) {
  require 0 <= i < sessions.size, 0 <= j < sessions[i].runs.size, sessions[i].runs[j].has(row)
  claim times_filed(sessions, row) > 0
}

proof fn all_in_range(sessions: [Session], rejected: [Rejection], row_count: Size) {
  require has_each_row_once(sessions, rejected, row_count)
  claim every each in rejected { each.row < row_count }

  claim every i, session in sessions {
    every j, run in session.runs { run.size == 0 or run.start + run.size <= row_count }
  } by {
    is_filed(sessions, i, j, max(run.start, row_count))
  }
}

// The rule holds of any number, and not just of a Size.
proof fn once_or_never(sessions: [Session], rejected: [Rejection], row_count: Size, row: Int) {
  require has_each_row_once(sessions, rejected, row_count)
  claim times_filed(sessions, row) + times_rejected(rejected, row) == Int(0 <= row < row_count)

  all_in_range(sessions, rejected, row_count)
}

spec fn rows_before(runs: [Run], end: Int) -> Int {
  runs.sum(run => max(min(run.size, end - run.start), 0))
}

proof fn counts_before(sessions: [Session], rejected: [Rejection], row_count: Size, end: Size) {
  require has_each_row_once(sessions, rejected, row_count), end <= row_count
  claim sessions.sum(session => rows_before(session.runs, end))
      + rejected.count(each => each.row < end)
    == end

  if end > 0 {
    counts_before(sessions, rejected, row_count, end - 1)

    prove sessions.sum(session => rows_before(session.runs, end))
      == sessions.sum(session => rows_before(session.runs, end - 1))
        + times_filed(sessions, end - 1)
  }
}

proof fn counts_follow(sessions: [Session], rejected: [Rejection], row_count: Size) {
  require has_each_row_once(sessions, rejected, row_count)
  claim sample_count(sessions) + rejected.size == row_count

  all_in_range(sessions, rejected, row_count)
  counts_before(sessions, rejected, row_count, row_count)
  prove every session in sessions {
    rows_before(session.runs, row_count) == session.runs.sum(run => run.size)
  }
}

spec fn is_moved_down(was: [Run], now: [Run], at: Int) -> Bool {
  now.size == was.size and every i in 0..now.size {
    now[i].start == was[i].start - at and now[i].size == was[i].size
  }
}

proof fn moved_down(was: [Session], now: [Session], at: Int, row: Int) {
  require now.size == was.size,
    every i in 0..now.size { is_moved_down(was[i].runs, now[i].runs, at) }
  claim times_filed(now, row) == times_filed(was, at + row)
}
