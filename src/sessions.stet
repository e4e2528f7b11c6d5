// A session is the rows that one speaker gave on one occasion, in any of their languages.
import ./samples { Run, times_in }
import ./scales { Measured }

// An age in months, with its decimals.
pub type ExactAge = F64 where it >= 0.0

// The label is empty if the file has no session column. The age is in completed months.
pub data Session {
  speaker: Text,
  label: Text,
  age: Size,
  // The lowest that its readable rows give within that month.
  exact_age: ExactAge = F64.infinity(),
  runs: List<Run> = [],
  measured: Measured = Measured(),
}

// What tells one session from another. The age counts only if there's no label.
pub type SessionKey = (Text, Text, Size?)

pub fn Session.key(self) -> SessionKey {
  claim key_name(result) == @name()

  (@speaker, @label, if @label.is_empty() { @age } else { none })
}

// The same for proofs, in terms of a row's cells. The language is no part of it.
pub spec data Name { speaker: List<u8>, label: List<u8>, age: Size? }

pub spec fn name_of(speaker: [u8], label: [u8], age: Size) -> Name {
  Name { speaker, label, age: if label.size == 0 { some(age) } else { none } }
}

pub spec fn Session.name(self) -> Name { name_of(@speaker.bytes, @label.bytes, @age) }

pub spec fn key_name(key: SessionKey) -> Name {
  Name { speaker: key.0.bytes, label: key.1.bytes, age: key.2 }
}

pub fn Session.size(self) -> Int { @runs.sum(run => run.size) }

// A session has no samples if it's only named by rejected rows that give its scale. It's held in
// case samples turn up, and if none do, it isn't reported.
pub fn Session.has_samples(self) -> Bool { @runs.any(run => run.size > 0) }

pub fn Session.lower_age(edit self, given: ExactAge) {
  if given < @exact_age { @exact_age = given }
}

pub fn Session.add(edit self, run: Run) {
  claim @runs.sum(each => each.size) == (old @runs).sum(each => each.size) + run.size
  claim every row: Size {
    times_in(@runs, row) == times_in(old @runs, row) + Int(run.has(row))
  }

  if @runs.last()?.end() == run.start {
    @runs[@runs.size - 1].size += run.size
  } else {
    @runs.push(run)
  }
}

// Adds runs whose rows were counted from `offset`.
pub fn Session.extend(edit self, runs: [Run], offset: Size) {
  claim @runs.sum(run => run.size) == (old @runs).sum(run => run.size) + runs.sum(run => run.size)
  claim every row: Size {
    times_in(@runs, row) == times_in(old @runs, row) + times_in(runs, row - offset)
  }

  for run in runs { @add(Run { ..run, start: offset + run.start }) }
}
