// Terms and lemmas about which session a row is filed in.
part of corpus

spec fn is_key_of(key: [u8], speaker: [u8], label: [u8], age: Size) -> Bool {
  key.size == 16 + speaker.size + label.size
    and key.load_le64(0) == age
    and key.load_le64(8) == speaker.size
    and key[16..16 + speaker.size] == speaker
    and key[16 + speaker.size..] == label
}

spec fn is_index(positions: Map<List<u8>, Size>, sessions: [Session]) -> Bool {
  every key, position in positions {
    sessions.get(position) is some(session)
      and is_key_of(key, session.speaker, session.label, session.age)
  }
}

spec fn is_renumbered(was: Session, now: Session, at: Int) -> Bool {
  now.speaker == was.speaker
    and now.label == was.label
    and now.age == was.age
    and is_moved_down(was.runs, now.runs, at)
}

proof fn named_before(session: Session, names: [Name?], at: Size) {
  require all_name(session.runs, session.name(), names), at <= names.size
  require every run in session.runs { run.start + run.size <= at }
  claim all_name(session.runs, session.name(), names[..at])
}

proof fn named_after(was: Session, now: Session, names: [Name?], at: Size) {
  require all_name(was.runs, was.name(), names),
    is_renumbered(was, now, at),
    at <= names.size <= 1 << 56
  require every run in was.runs { run.size == 0 or run.start + run.size <= names.size }
  claim all_name(now.runs, now.name(), names[at..])
}

spec fn are_parts_of(parts: [Session], name: Name, names: [Name?]) -> Bool {
  every each in parts { each.name() == name and all_name(each.runs, name, names) }
}

proof fn named_as_parts(session: Session, parts: [Session], name: Name, names: [Name?]) {
  require are_parts_of(parts, name, names)
  require every row: Size { times_in(session.runs, row) <= times_filed(parts, row) }
  claim all_name(session.runs, name, names)
}
