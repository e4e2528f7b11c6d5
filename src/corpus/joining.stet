// Joins batches of rows, and splits one where its last session starts.
part of corpus

// Adds the rows that come next in the file.
pub fn Gathered.append(edit self, later: Gathered) {
  claim @row_count == old @row_count + later.row_count, @names == old @names + later.names

  offset = @row_count
  @row_count += later.row_count
  @names = proof_only(@names + later.names)
  @samples.extend(later.samples.slots, later.samples.f1, later.samples.f2)
  @rejected.append(later.rejected.map(each => Rejection { ..each, row: offset + each.row }))
  prove every row: Size {
    times_rejected(@rejected, row)
      == times_rejected(old @rejected, row) + times_rejected(later.rejected, row - offset)
  }

  var key = List<u8>()
  for i, session in later.sessions {
    invariant sample_count(@sessions) + sample_count(later.sessions[i..]) + @rejected.size
      == @row_count
    invariant every row: Size {
      times_filed(@sessions, row)
        == times_filed(old @sessions, row) + times_filed(later.sessions[..i], row - offset)
    }

    invariant are_filed_by_name(@sessions, @names), is_index(@positions, @sessions)

    write_key(edit key, session.speaker, session.label, session.age)
    position = @positions.get_or_insert(key, @sessions.size)
    if position == @sessions.size {
      @sessions.push(Session { speaker: session.speaker, label: session.label, age: session.age })
    }

    @sessions[position].extend(session.runs, offset)
    @sessions[position].measured.extend(session.measured)
    @sessions[position].lower_age(session.exact_age)
  }

  prove every row: Size {
    times_filed(@sessions, row) + times_rejected(@rejected, row) == Int(row < @row_count)
  } by {
    once_or_never(later.sessions, later.rejected, later.row_count, row - offset)
  }
}

pub fn Gathered.last_session(self) -> SessionKey? { @sessions.last()?.key() }

fn renumber_runs(edit runs: [Run], at: Size) {
  claim is_moved_down(old runs, runs, at)

  for edit run in runs { run.start -= at }
}

// Counts rows from `at`, which none of them is before.
fn renumber(edit sessions: [Session], at: Size) {
  claim every row: Size {
    times_filed(sessions, row) == times_filed(old sessions, at + row)
  }

  claim every row in 0..at { times_filed(old sessions, row) == 0 }
  claim every i, was in old sessions { is_renumbered(was, sessions[i], at) }

  for edit session in sessions { renumber_runs(edit session.runs, at) }

  prove every row: Int {
    times_filed(sessions, row) == times_filed(old sessions, at + row)
  } by {
    moved_down(old sessions, sessions, at, row)
  }

  prove every row in 0..at { times_filed(old sessions, row) == 0 } by {
    none_below_zero(sessions, row - at)
  }
}

// Removes the rows from the last session's first one on, and returns them. Returns none, and
// changes nothing, if another session has rows among those.
pub fn Gathered.split_off_last_session(edit self) -> Gathered? {
  claim @row_count + (result?.row_count else 0) == old @row_count
  claim old @names == if result is some(tail) { @names + tail.names } else { @names }

  key = @last_session() else return Gathered {}
  first = (@sessions.find_last_where(session => session.key() != key) else -1) + 1
  at = @sessions[first].runs[0].start  // `find_or_start` gives every session a first run.
  if @sessions[..first].any(session => session.runs.any(run => run.end() > at)) { return none }

  var sessions = @sessions.split_off(first)
  var rejected =
    @rejected.filter(each => each.row >= at).map(each => Rejection { ..each, row: each.row - at })
  @rejected.retain(each => each.row < at)
  spec moved = sessions
  proof all_in_range(old @sessions, old @rejected, @row_count)
  renumber(edit sessions, at)
  prove every row: Size {
    times_filed(@sessions, row) + times_rejected(@rejected, row) == Int(row < min(at, @row_count))
  } by {
    if row >= at { none_after(@sessions, at, row) }
  }

  prove every row: Size {
    times_filed(sessions, row) + times_rejected(rejected, row) == Int(at + row < @row_count)
  } by {
    none_after(@sessions, at, at + row)
    once_or_never(old @sessions, old @rejected, @row_count, at + row)
    prove times_rejected(rejected, row) == times_rejected(old @rejected, at + row)
  }

  var positions = Map<List<u8>, Size>()
  for written, position in @positions {
    invariant is_index(positions, sessions)

    if position >= first { positions[written] = position - first }
  }

  @positions.retain((_, position) => position < first)
  row_count: Size = @row_count - at
  @row_count = at
  spec names = @names[at..]
  @names = proof_only(@names[..at])
  prove every session in @sessions { all_name(session.runs, session.name(), @names) } by {
    named_before(session, old @names, at)
  }

  prove every i, session in sessions { all_name(session.runs, session.name(), names) } by {
    named_after(moved[i], session, old @names, at)
  }

  proof counts_follow(@sessions, @rejected, at)
  proof counts_follow(sessions, rejected, row_count)
  Gathered {
    row_count,
    samples: @samples.split_off(at),
    sessions,
    rejected,
    positions,
    names: proof_only(names),
  }
}

pub spec fn names_in(parts: [Gathered]) -> [Name?] { parts.flat_map(each => each.names) }

// Each part's rows follow the last one's.
pub fn Corpus.of(take parts: List<Gathered>, first_line: Size) -> Corpus {
  claim result.row_count == (old parts).sum(each => each.row_count), result.first_line == first_line
  claim result.names == names_in(old parts)

  var whole = if parts.is_empty() { Gathered {} } else { parts.remove(0) }
  whole.samples.reserve(parts.sum(part => part.row_count))
  spec (first, later) = (whole, parts)
  prove names_in(old parts) == first.names + names_in(later) by {
    if not (old parts).is_empty() { prove identical(old parts, [first] + later) }
  }

  for i, part in take parts {
    invariant whole.row_count == first.row_count + later[..i].sum(each => each.row_count)
    invariant whole.names == first.names + names_in(later[..i])

    whole.append(part)
  }

  whole.settle_ages(first_line)
}
