// Gathers the lab's samples by session. Each batch of text is read into a Gathered, and those are
// joined, and become a Corpus once each session's age is settled. This file has the two types and
// their rules, and each part has one of the steps.
import ./quick { Layout, Values }
import ./reasons { Reason, Rejection, times_rejected }
import ./rows { Block }
import ./sample_cells { Naming, name_in, read_entry, read_formant, read_naming, read_scale }
import ./samples { Run, Samples, times_in }
import ./sessions { Name, Session, SessionKey, key_name, name_of }

part corpus/filing, corpus/blocks, corpus/joining, corpus/settling
part proofs/corpus, proofs/names

pub type Corpus {
  // The line number of row 0.
  pub readonly first_line: Size,
  pub readonly row_count: Size,
  pub readonly samples: Samples,
  pub readonly sessions: List<Session>,
  pub readonly rejected: List<Rejection>,
  // The session that each row names, or none if it couldn't be read.
  pub readonly names: ProofOnly<List<Name?>>,
}
  claim sample_count(@sessions) + @rejected.size == @row_count
  claim has_each_row_once(@sessions, @rejected, @row_count)
  claim are_filed_by_name(@sessions, @names)
  claim have_different_names(@sessions)

pub spec fn are_filed_by_name(sessions: [Session], names: [Name?]) -> Bool {
  every session in sessions { all_name(session.runs, session.name(), names) }
}

spec fn all_name(runs: [Run], name: Name, names: [Name?]) -> Bool {
  every row: Size {
    times_in(runs, row) == 0 or (row < names.size and names[row] == some(name))
  }
}

pub spec fn have_different_names(sessions: [Session]) -> Bool {
  every j in 0..sessions.size {
    every i in 0..j { sessions[i].name() != sessions[j].name() }
  }
}

// Rows that name the same session are all in it, whatever their languages, unless
// one is rejected.
pub proof fn rows_that_name_a_session_share_it(
  corpus: Corpus,
  session: Size,
  first: Size,
  second: Size,
) {
  require session < corpus.sessions.size, times_in(corpus.sessions[session].runs, first) > 0
  require second < corpus.row_count, corpus.names.get(first) == corpus.names.get(second)
  claim times_in(corpus.sessions[session].runs, second) + times_rejected(corpus.rejected, second)
    == 1

  prove every i, other in corpus.sessions { i == session or times_in(other.runs, second) == 0 }
}

pub spec fn times_filed(sessions: [Session], row: Int) -> Int {
  sessions.sum(session => times_in(session.runs, row))
}

// Each of the rows is in one session or is rejected, once, and there are no others.
pub spec fn has_each_row_once(sessions: [Session], rejected: [Rejection], row_count: Int) -> Bool {
  every row: Size {
    times_filed(sessions, row) + times_rejected(rejected, row) == Int(row < row_count)
  }
}

pub spec fn sample_count(sessions: [Session]) -> Int {
  sessions.sum(each => each.runs.sum(run => run.size))
}

// The rows so far. Until they're all in, a session that gives two ages is held as two.
pub type Gathered {
  pub readonly row_count: Size = 0,
  samples: Samples = Samples {},
  sessions: List<Session> = [],
  rejected: List<Rejection> = [],
  // This has each session's position, by the key that `write_key` gives it.
  positions: Map<List<u8>, Size> = Map(),
  key: List<u8> = [],  // This is scratch space, so that a row needs no allocation.
  pub readonly names: ProofOnly<List<Name?>> = proof_only([]),
}
  claim sample_count(@sessions) + @rejected.size == @row_count
  claim has_each_row_once(@sessions, @rejected, @row_count)
  claim @names.size == @row_count, are_filed_by_name(@sessions, @names)
  claim is_index(@positions, @sessions)

pub fn Gathered.new() -> Gathered { Gathered {} }

// Lines are numbered as an editor shows them.
pub const line_after_header = 2

// The language is no part of the key, which is what puts both languages in one session.
fn write_key(edit key: List<u8>, speaker: [u8], label: [u8], age: Size) {
  claim is_key_of(key, speaker, label, age)

  key.clear()
  key.put_le64(u64(age))
  key.put_le64(u64(speaker.size))
  key.extend(speaker)
  key.extend(label)
}
