// Settles each session's age, once all its rows are in, and rejects those that conflict with it.
part of corpus

// A session's languages may be recorded days apart, with the child turning a month older between.
const max_age_gap = 1

fn reject_all(runs: [Run], reason: Reason) -> List<Rejection> {
  claim result.size == runs.sum(run => run.size)
  claim every row: Size { times_rejected(result, row) == times_in(runs, row) }

  var rejected = List<Rejection>()
  for i, run in runs {
    invariant rejected.size == runs[..i].sum(each => each.size)

    for next in run.start..run.end() {
      invariant rejected.size == runs[..i].sum(each => each.size) + next - run.start
      invariant every row: Size {
        times_rejected(rejected, row) == times_in(runs[..i], row) + Int(run.start <= row < next)
      }

      rejected.push(Rejection { row: next, reason })
    }
  }

  rejected
}

// Joins the parts of one session, which differ in age. The largest part gives it its age.
fn join_parts(take parts: List<Session>, edit rejected: List<Rejection>) -> Session {
  claim any each in old parts { each.name() == result.name() }
  claim every row: Size { times_in(result.runs, row) <= times_filed(old parts, row) }
  claim result.runs.sum(run => run.size) + rejected.size
    == sample_count(old parts) + old rejected.size
  claim every row: Size {
    times_in(result.runs, row) + times_rejected(rejected, row)
      == times_filed(old parts, row) + times_rejected(old rejected, row)
  }

  parts.sort_by(each => (each.size(), -each.age))
  var session = parts.pop() else panic("a session has a part")
  for i, other in parts {
    invariant session.runs.sum(run => run.size) + rejected.size + sample_count(parts[i..])
      == sample_count(old parts) + old rejected.size
    invariant every row: Size {
      times_in(session.runs, row) + times_rejected(rejected, row) + times_filed(parts[i..], row)
        == times_filed(old parts, row) + times_rejected(old rejected, row)
    }

    invariant every row: Size {
      times_rejected(rejected, row) >= times_rejected(old rejected, row)
    }

    if (other.age - session.age).abs() <= max_age_gap {
      session.runs.extend(other.runs)
      session.measured.extend(other.measured)
    } else {
      rejected.append(reject_all(other.runs, :conflicting_age))
    }
  }

  session
}

pub fn Gathered.settle_ages(take self, first_line: Size) -> Corpus {
  claim result.row_count == old @row_count, result.first_line == first_line
  claim result.names == old @names

  // Sessions are listed by their first samples, which a rejected row's scale may have come before.
  @sessions.sort_by_int(
    session => session.runs.first_where(run => run.size > 0)?.start else Int.max_value()
  )

  Gathered { row_count, samples: columns, sessions, rejected, names, .. } = take self
  var groups = Map<SessionKey, List<Session>>()
  spec all = sessions
  for i, session in take sessions {
    invariant groups.values().sum(each => sample_count(each)) == sample_count(all[..i])
    invariant every row: Size {
      groups.values().sum(each => times_filed(each, row)) == times_filed(all[..i], row)
    }

    invariant every key, parts in groups { are_parts_of(parts, key_name(key), names) }

    groups.get_or_insert(session.key(), []).push(session)
  }

  var joined = List<Session>(), all_rejected = rejected
  spec (keys, grouped) = (groups.keys(), groups.values())
  prove every i, key in keys { are_parts_of(grouped[i], key_name(key), names) }
  prove every j in 0..keys.size {
    every i in 0..j { key_name(keys[i]) != key_name(keys[j]) }
  }

  for i, (_, parts) in take groups.into_list() {
    invariant sample_count(joined)
        + all_rejected.size
        + grouped[i..].sum(each => sample_count(each))
      == row_count
    invariant every row: Size {
      times_filed(joined, row)
          + times_rejected(all_rejected, row)
          + grouped[i..].sum(each => times_filed(each, row))
        == Int(row < row_count)
    }

    invariant joined.size == i, every j in 0..i { joined[j].name() == key_name(keys[j]) }
    invariant are_filed_by_name(joined, names)

    prove identical(parts, grouped[i])
    session = join_parts(parts, edit all_rejected)
    proof named_as_parts(session, grouped[i], key_name(keys[i]), names)
    joined.push(session)
  }

  Corpus {
    first_line,
    row_count,
    samples: columns,
    sessions: joined,
    rejected: all_rejected,
    names,
  }
}
