// Joins the findings of a streamed file's stretches into one study, and notices a session that
// turns up in two of them.
import ./corpus { Corpus, line_after_header }
import ./kept_lines { Buffer }
import ./sessions { SessionKey }
import ./study { Findings, Settings, Study, are_distinct }
import ./tables { Lines }

// The findings of one stretch.
pub type Chapter { first_line: Size, findings: Findings }
  claim @findings.study.lists_each_line_once(@first_line), are_distinct(@findings.session_keys)

pub fn Chapter.of(
  input: Corpus,
  settings: Settings,
  edit kept: Buffer,
  edit lines: Lines,
) -> Chapter {
  Chapter {
    first_line: input.first_line,
    findings: Findings.of_all(input, settings, edit kept, edit lines),
  }
}

pub type Collector {
  study: Study = Study(),
  seen: Set<SessionKey> = Set(),
  // The chapters that have come before their turn, by their first lines.
  early: Map<Int, Chapter> = Map(),
}
  claim @study.lists_each_line_once(line_after_header)
  claim @seen.keys() == @study.session_keys
  claim every line, chapter in @early { chapter.first_line == line }

pub fn Collector.new() -> Collector { Collector {} }

// Returns false if a session has been seen before.
pub fn Collector.add(edit self, take chapter: Chapter) -> Bool {
  if chapter.findings.study.row_count == 0 { return true }
  first_line = chapter.first_line
  @early[first_line] = chapter
  while @early.swap_remove(line_after_header + @study.row_count) is some(next) {
    if not @append(next) { return false }
  }

  true
}

fn Collector.append(edit self, take next: Chapter) -> Bool {
  proved require next.first_line == line_after_header + @study.row_count
  claim result
    == not (old next).findings.session_keys.any(key => (old @study).session_keys.has(key))
  claim if result {
    @study.row_count == old @study.row_count + (old next).findings.study.row_count
  }

  if next.findings.session_keys.any(key => @seen.has(key)) { return false }
  for i, key in next.findings.session_keys {
    invariant @seen.keys() == @study.session_keys + next.findings.session_keys[..i]

    @seen.add(key)
  }

  @study.add(take next.findings)
  true
}

pub fn Collector.take_all(edit self) -> Collector { replace(edit self, Collector {}) }

pub fn Collector.into_study(take self) -> Study {
  claim result.lists_each_line_once(line_after_header), are_distinct(result.session_keys)

  take @study
}
