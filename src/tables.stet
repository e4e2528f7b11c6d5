// Writes the CSV reports.
import csv
import io
import parallel
import ./ages { Band, Pair }
import ./bilingual
import ./corpus { line_number }
import ./kept_lines
import ./normalize { Minimum }
import ./study { Normalized, Study }
import ./targets { Target }

// Labels come from the input, so they're written in a way that a spreadsheet won't run.
fn new_writer() -> csv.Writer { csv.Writer.for_people(',', line_ending: :lf) }

fn kept_rows(session: Normalized, targets: [Target]) -> List<u8> {
  var out = List<u8>(), writer = new_writer()
  for kept in session.outcome.kept {
    target = targets[kept.vowel]
    writer.write_row([
      session.speaker,
      session.label,
      "{session.age}",
      target.language,
      target.vowel,
    ])
    labels = ",{writer.take_text().trim_suffix("\n")}"
    kept_lines.add(edit out, session.outcome, kept, labels, line_number(0))
  }

  out
}

// This is as large as the input, so it's formatted on all cores, a few sessions at a time.
pub fn write_kept(results: Study, targets: [Target], add: fn([u8]) fails io.Error) {
  add("line,speaker,session,age_months,language,vowel,f1_bark,f2_bark,distance_bark\n")
  for sessions in results.sessions.chunks(64) {
    for text in parallel.map(sessions, session => kept_rows(session, targets)) { add(text) }
  }
}

pub fn rejected(results: Study) -> Text {
  var out = "line,reason\n"
  for each in results.rejected { out.add("{line_number(each.row)},{each.reason.name}\n") }
  out
}

pub fn sessions(results: Study) -> Text {
  var writer = new_writer()
  writer.write_row(["speaker", "session", "age_months", "kept", "screened_out", "scale"])
  for session in results.sessions {
    outcome = session.outcome
    writer.write_row([
      session.speaker,
      session.label,
      "{session.age}",
      "{outcome.kept_count()}",
      "{outcome.rejected.size}",
      outcome.scale?.to_fixed(4) else "",
    ])
  }

  writer.take_text()
}

pub fn vowels(bands: [Band], targets: [Target], minimum: Minimum) -> Text {
  var writer = new_writer()
  for band in bands {
    for group in band.groups {
      (target, shape) = (targets[group.vowel], group.cloud.shape(minimum))
      writer.write_row([
        band.label,
        target.language,
        target.vowel,
        "{group.speakers}",
        "{group.cloud.count}",
        shape?.z1.to_fixed(3) else "",
        shape?.z2.to_fixed(3) else "",
        shape?.distance.to_fixed(3) else "",
      ])
    }
  }

  "age,language,vowel,speakers,samples,f1_bark,f2_bark,distance_bark\n{writer.take_text()}"
}

const pair_header = "language_a,vowel_a,samples_a,language_b,vowel_b,samples_b,overlap"

fn end_with_pair(edit writer: csv.Writer, pair: Pair, targets: [Target]) {
  for group in [pair.a, pair.b] {
    writer.write_cell(targets[group.vowel].language)
    writer.write_cell(targets[group.vowel].vowel)
    writer.write_cell("{group.cloud.count}")
  }

  writer.write_cell(pair.overlap?.to_fixed(3) else "")
  writer.end_row()
}

pub fn overlap(bands: [Band], targets: [Target], minimum: Minimum) -> Text {
  var writer = new_writer()
  for band in bands {
    for pair in ages.pairs(band.groups, minimum) {
      writer.write_cell(band.label)
      end_with_pair(edit writer, pair, targets)
    }
  }

  "age,{pair_header}\n{writer.take_text()}"
}

fn contrast_rows(session: Normalized, targets: [Target], minimum: Minimum) -> Text {
  var writer = new_writer()
  for pair in bilingual.contrasts(session, targets, minimum) {
    for cell in [session.speaker, session.label, "{session.age}"] { writer.write_cell(cell) }
    end_with_pair(edit writer, pair, targets)
  }

  writer.take_text()
}

pub fn contrasts(results: Study, targets: [Target], minimum: Minimum) -> Text {
  rows = parallel.map(results.sessions, session => contrast_rows(session, targets, minimum))
  "speaker,session,age_months,{pair_header}\n{rows.join("")}"
}
