// Has each CSV report's header, and under it the function that writes its rows. `reports.Report`
// ties each header to its file, and `Drafts.write_headers` writes them all.
import ./ages { Band }
import ./bilingual { Contrast, Thresholds }
import ./courses
import ./digits
import ./kept_lines { Buffer }
import ./minimums { Minimums }
import ./normalize { Outcome }
import ./reasons { Rejection }
import ./row_writer { Labels, RowWriter, csv_writer, row_of }
import ./scales { Origin }
import ./tallies
import ./targets { Target, VowelPair }
import ./visits { Visit }

// Some lines of the reports that are written a few sessions at a time. Those of kept.csv are far
// more, and go in a Buffer.
pub data Lines { rejected: List<u8> = [], sessions: List<u8> = [], bilingual: List<u8> = [] }

pub fn Lines.size(self) -> Int { @rejected.size + @sessions.size + @bilingual.size }

pub fn Lines.extend(edit self, later: Lines) {
  @rejected.extend(later.rejected)
  @sessions.extend(later.sessions)
  @bilingual.extend(later.bilingual)
}

// Several reports share these columns.
const session_columns = "speaker,session,age_months"
const pair_columns = "language_a,vowel_a,language_b,vowel_b"
const overlap_columns = "language_a,vowel_a,samples_a,language_b,vowel_b,samples_b,overlap"

pub fn session_labels(visit: Visit) -> Labels {
  Labels([visit.speaker, visit.label, "{visit.age}"])
}

// Returns each target's language and vowel.
pub fn vowel_labels(targets: [Target]) -> List<Labels> {
  targets.map(target => Labels([target.language, target.vowel]))
}

fn pair_cells(vowels: VowelPair, targets: [Target]) -> List<Text> {
  (a, b) = (targets[vowels.0], targets[vowels.1])
  [a.language, a.vowel, b.language, b.vowel]
}

pub const kept_header = "line,{session_columns},language,vowel,f1_bark,f2_bark,distance_bark"

// `kept_lines` puts the line number before each row's labels, and the three Barks after them.
pub fn add_kept(
  edit out: Buffer,
  labels: Labels,
  outcome: Outcome,
  first_line: Size,
  by_vowel: [Labels],
) {
  for kept in outcome.kept {
    vowel = by_vowel[kept.vowel]
    middle = if labels.bare is some(first) and vowel.bare is some(second) {
      ",{first},{second}"
    } else {
      ",{row_of(copy labels.cells + vowel.cells)}"
    }

    kept_lines.add(edit out, outcome, kept, middle, first_line)
  }
}

pub const rejected_header = "line,reason"

pub fn rejected(take rejections: List<Rejection>, first_line: Size) -> List<u8> {
  rejections.sort_by_int(each => each.row)
  var out = List<u8>()
  for each in rejections {
    digits.add_whole(edit out, first_line + each.row)
    out.push(',')
    out.extend(each.reason.name)
    out.push('\n')
  }

  out
}

pub const sessions_header = "{session_columns},kept,screened_out,scale,scale_from"

pub fn add_session(edit out: List<u8>, labels: Labels, outcome: Outcome, scale_from: Origin?) {
  results: List<Text> = [
    "{outcome.kept_count()}",
    "{outcome.rejected.size}",
    outcome.scale?.to_fixed(4) else "",
    scale_from?.name else "",
  ]

  out.extend(row_of(labels.cells + results))
  out.push('\n')
}

pub const vowels_header = "age,language,vowel,speakers,samples,f1_bark,f2_bark,distance_bark"

pub fn vowels(bands: [Band], targets: [Target], minimums: Minimums) -> Text {
  var writer = csv_writer()
  for band in bands {
    for group in band.groups {
      (target, shape) = (targets[group.vowel], group.shape(minimums))
      writer.write_row([
        band.label,
        target.language,
        target.vowel,
        "{group.speakers}",
        "{group.cloud.count}",
        shape?.z1.to_fixed(3) else "",
        shape?.z2.to_fixed(3) else "",
        shape?.distance.to_fixed(3) else "",
      ])
    }
  }

  writer.take_text()
}

pub const overlap_header = "age,{overlap_columns}"

pub fn overlap(bands: [Band], targets: [Target], minimums: Minimums) -> Text {
  var writer = csv_writer()
  for band in bands {
    for pair in ages.pairs(band.groups, minimums) {
      writer.write_cell(band.label)
      for group in [pair.a, pair.b] {
        writer.write_cell(targets[group.vowel].language)
        writer.write_cell(targets[group.vowel].vowel)
        writer.write_cell("{group.cloud.count}")
      }

      writer.write_cell(pair.overlap?.to_fixed(3) else "")
      writer.end_row()
    }
  }

  writer.take_text()
}

pub const bilingual_header = "{session_columns},{overlap_columns},pillai,p,verdict"

pub fn add_contrasts(
  edit out: List<u8>,
  labels: Labels,
  contrasts: [Contrast],
  thresholds: Thresholds,
  by_vowel: [Labels],
) {
  var writer = RowWriter(out.take(), :by_cell)
  for pair in contrasts {
    writer.add_labels(labels)
    writer.add_labels(by_vowel[pair.a.vowel])
    writer.add_whole(pair.a.count)
    writer.add_labels(by_vowel[pair.b.vowel])
    writer.add_whole(pair.b.count)
    writer.add_fraction(pair.overlap, 3)
    writer.add_fraction(pair.difference.pillai, 3)
    writer.add_fraction(pair.difference.p, 4)
    writer.add_word(pair.verdict(thresholds).name)
    writer.end_row()
  }

  out = writer.into_bytes()
}

pub const speakers_by_age_header =
  "age,{pair_columns},speakers,apart,overlapping,unclear,median_overlap"

// `tallied` has the rows of each band.
pub fn speakers_by_age(bands: [Band], tallied: [List<tallies.Row>], targets: [Target]) -> Text {
  var writer = csv_writer()
  for i, band in bands {
    for row in tallied[i] {
      writer.write_cell(band.label)
      for cell in pair_cells(row.vowels, targets) { writer.write_cell(cell) }
      writer.write_cell("{row.speakers}")
      for count in [row.tally?.apart, row.tally?.overlapping, row.tally?.unclear] {
        writer.write_cell(count.map(shown => "{shown}") else "")
      }

      writer.write_cell(row.tally?.median_overlap.to_fixed(3) else "")
      writer.end_row()
    }
  }

  writer.take_text()
}

pub const children_header = "speaker,{pair_columns},sessions,course,separated_at_months"

pub fn add_child(edit out: List<u8>, name: Str, rows: [courses.Row], by_vowel: [Labels]) {
  child = Labels([name])
  var writer = RowWriter(out.take(), :by_row)
  for row in rows {
    writer.add_labels(child)
    writer.add_labels(by_vowel[row.vowels.0])
    writer.add_labels(by_vowel[row.vowels.1])
    writer.add_whole(row.visit_count)
    writer.add_word(courses.word_for(row.course))
    if row.course is :separated(months) { writer.add_whole(months) } else { writer.add_word("") }
    writer.end_row()
  }

  out = writer.into_bytes()
}
