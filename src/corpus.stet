// Reads the lab's samples, and gathers them by session.
import ./quick { Layout, Values }
import ./reasons { Reason, Rejection, times_rejected }
import ./rows { Block }
import ./sample_cells { Naming, name_in, read_entry, read_formant, read_naming, read_scale }
import ./samples { Run, Samples, times_in }
import ./sessions { Name, Session, SessionKey, key_name, name_of }

part corpus/filing, corpus/blocks
part proofs/corpus, proofs/names

pub type Corpus {
  // The line number of row 0.
  pub readonly first_line: Size,
  pub readonly row_count: Size,
  pub readonly samples: Samples,
  pub readonly sessions: List<Session>,
  pub readonly rejected: List<Rejection>,
  // The session that each row names, or none if it couldn't be read.
  pub readonly names: ProofOnly<List<Name?>>,
}
  claim sample_count(@sessions) + @rejected.size == @row_count
  claim has_each_row_once(@sessions, @rejected, @row_count)
  claim are_filed_by_name(@sessions, @names)
  claim have_different_names(@sessions)

pub spec fn are_filed_by_name(sessions: [Session], names: [Name?]) -> Bool {
  every session in sessions { all_name(session.runs, session.name(), names) }
}

spec fn all_name(runs: [Run], name: Name, names: [Name?]) -> Bool {
  every row: Size {
    times_in(runs, row) == 0 or (row < names.size and names[row] == some(name))
  }
}

pub spec fn have_different_names(sessions: [Session]) -> Bool {
  every j in 0..sessions.size {
    every i in 0..j { sessions[i].name() != sessions[j].name() }
  }
}

// Rows that name the same speaker and visit are in one session, whatever their languages, unless
// one is rejected.
pub proof fn rows_that_name_a_session_share_it(
  corpus: Corpus,
  session: Size,
  first: Size,
  second: Size,
) {
  require session < corpus.sessions.size, times_in(corpus.sessions[session].runs, first) > 0
  require second < corpus.row_count, corpus.names.get(first) == corpus.names.get(second)
  claim times_in(corpus.sessions[session].runs, second) + times_rejected(corpus.rejected, second)
    == 1

  prove every i, other in corpus.sessions { i == session or times_in(other.runs, second) == 0 }
}

pub spec fn times_filed(sessions: [Session], row: Int) -> Int {
  sessions.sum(session => times_in(session.runs, row))
}

// Each of the rows is in one session or is rejected, once, and there are no others.
pub spec fn has_each_row_once(sessions: [Session], rejected: [Rejection], row_count: Int) -> Bool {
  every row: Size {
    times_filed(sessions, row) + times_rejected(rejected, row) == Int(row < row_count)
  }
}

pub spec fn sample_count(sessions: [Session]) -> Int {
  sessions.sum(each => each.runs.sum(run => run.size))
}

// The rows so far. Until they're all in, a session that gives two ages is held as two.
pub type Gathered {
  pub readonly row_count: Size = 0,
  samples: Samples = Samples {},
  sessions: List<Session> = [],
  rejected: List<Rejection> = [],
  // This has each session's position, by the key that `write_key` gives it.
  positions: Map<List<u8>, Size> = Map(),
  key: List<u8> = [],  // This is scratch space, so that a row needs no allocation.
  pub readonly names: ProofOnly<List<Name?>> = proof_only([]),
}
  claim sample_count(@sessions) + @rejected.size == @row_count
  claim has_each_row_once(@sessions, @rejected, @row_count)
  claim @names.size == @row_count, are_filed_by_name(@sessions, @names)
  claim is_index(@positions, @sessions)

pub fn Gathered.new() -> Gathered { Gathered {} }

// Lines are numbered as an editor shows them.
pub const line_after_header = 2

// The language is no part of the key, which is what puts both languages in one session.
fn write_key(edit key: List<u8>, speaker: [u8], label: [u8], age: Size) {
  claim is_key_of(key, speaker, label, age)

  key.clear()
  key.put_le64(u64(age))
  key.put_le64(u64(speaker.size))
  key.extend(speaker)
  key.extend(label)
}

// Adds the rows that come next in the file.
pub fn Gathered.append(edit self, later: Gathered) {
  claim @row_count == old @row_count + later.row_count, @names == old @names + later.names

  offset = @row_count
  @row_count += later.row_count
  @names = proof_only(@names + later.names)
  @samples.extend(later.samples.slots, later.samples.f1, later.samples.f2)
  @rejected.append(later.rejected.map(each => Rejection { ..each, row: offset + each.row }))
  prove every row: Size {
    times_rejected(@rejected, row)
      == times_rejected(old @rejected, row) + times_rejected(later.rejected, row - offset)
  }

  var key = List<u8>()
  for i, session in later.sessions {
    invariant sample_count(@sessions) + sample_count(later.sessions[i..]) + @rejected.size
      == @row_count
    invariant every row: Size {
      times_filed(@sessions, row)
        == times_filed(old @sessions, row) + times_filed(later.sessions[..i], row - offset)
    }

    invariant are_filed_by_name(@sessions, @names), is_index(@positions, @sessions)

    write_key(edit key, session.speaker, session.label, session.age)
    position = @positions.get_or_insert(key, @sessions.size)
    if position == @sessions.size {
      @sessions.push(Session { speaker: session.speaker, label: session.label, age: session.age })
    }

    @sessions[position].extend(session.runs, offset)
    @sessions[position].measured.extend(session.measured)
    @sessions[position].lower_age(session.exact_age)
  }

  prove every row: Size {
    times_filed(@sessions, row) + times_rejected(@rejected, row) == Int(row < @row_count)
  } by {
    once_or_never(later.sessions, later.rejected, later.row_count, row - offset)
  }
}

pub fn Gathered.last_session(self) -> SessionKey? { @sessions.last()?.key() }

fn renumber_runs(edit runs: [Run], at: Size) {
  claim is_moved_down(old runs, runs, at)

  for edit run in runs { run.start -= at }
}

// Counts rows from `at`, which none of them is before.
fn renumber(edit sessions: [Session], at: Size) {
  claim every row: Size {
    times_filed(sessions, row) == times_filed(old sessions, at + row)
  }

  claim every row in 0..at { times_filed(old sessions, row) == 0 }
  claim every i, was in old sessions { is_renumbered(was, sessions[i], at) }

  for edit session in sessions { renumber_runs(edit session.runs, at) }

  prove every row: Int {
    times_filed(sessions, row) == times_filed(old sessions, at + row)
  } by {
    moved_down(old sessions, sessions, at, row)
  }

  prove every row in 0..at { times_filed(old sessions, row) == 0 } by {
    none_below_zero(sessions, row - at)
  }
}

// Removes the rows from the last session's first one on, and returns them. Returns none, and
// changes nothing, if another session has rows among those.
pub fn Gathered.split_off_last_session(edit self) -> Gathered? {
  claim @row_count + (result?.row_count else 0) == old @row_count
  claim old @names == if result is some(tail) { @names + tail.names } else { @names }

  key = @last_session() else return Gathered {}
  first = (@sessions.find_last_where(session => session.key() != key) else -1) + 1
  at = @sessions[first].runs[0].start
  if @sessions[..first].any(session => session.runs.any(run => run.end() > at)) { return none }

  var sessions = @sessions.split_off(first)
  var rejected =
    @rejected.filter(each => each.row >= at).map(each => Rejection { ..each, row: each.row - at })
  @rejected.retain(each => each.row < at)
  spec moved = sessions
  proof all_in_range(old @sessions, old @rejected, @row_count)
  renumber(edit sessions, at)
  prove every row: Size {
    times_filed(@sessions, row) + times_rejected(@rejected, row) == Int(row < min(at, @row_count))
  } by {
    if row >= at { none_after(@sessions, at, row) }
  }

  prove every row: Size {
    times_filed(sessions, row) + times_rejected(rejected, row) == Int(at + row < @row_count)
  } by {
    none_after(@sessions, at, at + row)
    once_or_never(old @sessions, old @rejected, @row_count, at + row)
    prove times_rejected(rejected, row) == times_rejected(old @rejected, at + row)
  }

  var positions = Map<List<u8>, Size>()
  for written, position in @positions {
    invariant is_index(positions, sessions)

    if position >= first { positions[written] = position - first }
  }

  @positions.retain((_, position) => position < first)
  row_count: Size = @row_count - at
  @row_count = at
  spec names = @names[at..]
  @names = proof_only(@names[..at])
  prove every session in @sessions { all_name(session.runs, session.name(), @names) } by {
    named_before(session, old @names, at)
  }

  prove every i, session in sessions { all_name(session.runs, session.name(), names) } by {
    named_after(moved[i], session, old @names, at)
  }

  proof counts_follow(@sessions, @rejected, at)
  proof counts_follow(sessions, rejected, row_count)
  Gathered {
    row_count,
    samples: @samples.split_off(at),
    sessions,
    rejected,
    positions,
    names: proof_only(names),
  }
}

// A session's languages may be recorded days apart, with the child turning a month older between.
const max_age_gap = 1

fn reject_all(runs: [Run], reason: Reason) -> List<Rejection> {
  claim result.size == runs.sum(run => run.size)
  claim every row: Size { times_rejected(result, row) == times_in(runs, row) }

  var rejected = List<Rejection>()
  for i, run in runs {
    invariant rejected.size == runs[..i].sum(each => each.size)

    for next in run.start..run.end() {
      invariant rejected.size == runs[..i].sum(each => each.size) + next - run.start
      invariant every row: Size {
        times_rejected(rejected, row) == times_in(runs[..i], row) + Int(run.start <= row < next)
      }

      rejected.push(Rejection { row: next, reason })
    }
  }

  rejected
}

// Joins the parts of one session, which differ in age. The largest part gives it its age.
fn join_parts(take parts: List<Session>, edit rejected: List<Rejection>) -> Session {
  claim any each in old parts { each.name() == result.name() }
  claim every row: Size { times_in(result.runs, row) <= times_filed(old parts, row) }
  claim result.runs.sum(run => run.size) + rejected.size
    == sample_count(old parts) + old rejected.size
  claim every row: Size {
    times_in(result.runs, row) + times_rejected(rejected, row)
      == times_filed(old parts, row) + times_rejected(old rejected, row)
  }

  parts.sort_by(each => (each.size(), -each.age))
  var session = parts.pop() else panic("a session has a part")
  for i, other in parts {
    invariant session.runs.sum(run => run.size) + rejected.size + sample_count(parts[i..])
      == sample_count(old parts) + old rejected.size
    invariant every row: Size {
      times_in(session.runs, row) + times_rejected(rejected, row) + times_filed(parts[i..], row)
        == times_filed(old parts, row) + times_rejected(old rejected, row)
    }

    invariant every row: Size {
      times_rejected(rejected, row) >= times_rejected(old rejected, row)
    }

    if (other.age - session.age).abs() <= max_age_gap {
      session.runs.extend(other.runs)
      session.measured.extend(other.measured)
    } else {
      rejected.append(reject_all(other.runs, :conflicting_age))
    }
  }

  session
}

pub fn Gathered.settle_ages(take self, first_line: Size) -> Corpus {
  claim result.row_count == old @row_count, result.first_line == first_line
  claim result.names == old @names

  // Sessions are listed by their first samples, which a rejected row's scale may have come before.
  @sessions.sort_by_int(
    session => session.runs.first_where(run => run.size > 0)?.start else Int.max_value()
  )

  Gathered { row_count, samples: columns, sessions, rejected, names, .. } = take self
  var groups = Map<SessionKey, List<Session>>()
  spec all = sessions
  for i, session in take sessions {
    invariant groups.values().sum(each => sample_count(each)) == sample_count(all[..i])
    invariant every row: Size {
      groups.values().sum(each => times_filed(each, row)) == times_filed(all[..i], row)
    }

    invariant every key, parts in groups { are_parts_of(parts, key_name(key), names) }

    groups.get_or_insert(session.key(), []).push(session)
  }

  var joined = List<Session>(), all_rejected = rejected
  spec (keys, grouped) = (groups.keys(), groups.values())
  prove every i, key in keys { are_parts_of(grouped[i], key_name(key), names) }
  prove every j in 0..keys.size {
    every i in 0..j { key_name(keys[i]) != key_name(keys[j]) }
  }

  for i, (_, parts) in take groups.into_list() {
    invariant sample_count(joined)
        + all_rejected.size
        + grouped[i..].sum(each => sample_count(each))
      == row_count
    invariant every row: Size {
      times_filed(joined, row)
          + times_rejected(all_rejected, row)
          + grouped[i..].sum(each => times_filed(each, row))
        == Int(row < row_count)
    }

    invariant joined.size == i, every j in 0..i { joined[j].name() == key_name(keys[j]) }
    invariant are_filed_by_name(joined, names)

    prove identical(parts, grouped[i])
    session = join_parts(parts, edit all_rejected)
    proof named_as_parts(session, grouped[i], key_name(keys[i]), names)
    joined.push(session)
  }

  Corpus {
    first_line,
    row_count,
    samples: columns,
    sessions: joined,
    rejected: all_rejected,
    names,
  }
}

pub spec fn names_in(parts: [Gathered]) -> [Name?] { parts.flat_map(each => each.names) }

// Each part's rows follow the last one's.
pub fn Corpus.of(take parts: List<Gathered>, first_line: Size) -> Corpus {
  claim result.row_count == (old parts).sum(each => each.row_count), result.first_line == first_line
  claim result.names == names_in(old parts)

  var whole = if parts.is_empty() { Gathered {} } else { parts.remove(0) }
  whole.samples.reserve(parts.sum(part => part.row_count))
  spec (first, later) = (whole, parts)
  prove names_in(old parts) == first.names + names_in(later) by {
    if not (old parts).is_empty() { prove identical(old parts, [first] + later) }
  }

  for i, part in take parts {
    invariant whole.row_count == first.row_count + later[..i].sum(each => each.row_count)
    invariant whole.names == first.names + names_in(later[..i])

    whole.append(part)
  }

  whole.settle_ages(first_line)
}
