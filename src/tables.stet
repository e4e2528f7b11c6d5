// Writes the CSV reports.
import csv
import ./ages { Band }
import ./bilingual { Contrast, Thresholds, Verdict }
import ./courses
import ./digits
import ./headings
import ./kept_lines { Buffer }
import ./minimums { Minimums }
import ./normalize { Outcome }
import ./reasons { Rejection }
import ./reports { Drafts }
import ./sessions { Session }
import ./tallies
import ./targets { Target, VowelPair }
import ./visits { scale_from }

// Labels come from the input, so they're written in a way that a spreadsheet won't run.
fn new_writer() -> csv.Writer { csv.Writer.for_people(',', line_ending: :lf) }

// Returns a row without its ending.
fn row_of(cells: [Text]) -> Text {
  var writer = new_writer()
  writer.write_row(cells)
  writer.take_text().trim_suffix("\n")
}

// Joins cells with commas, if that's all that the writer would do. It may quote a whole row for one
// cell's sake, so a row is only pieced together by hand if every piece is bare.
fn bare(cells: [Text]) -> Text? {
  joined = cells.join(",")
  if row_of(cells) == joined { joined } else { none }
}

// Each target's language and vowel.
pub type VowelCells { targets: List<Target>, bare: List<Text?> }

pub fn VowelCells.of(targets: [Target]) -> VowelCells {
  VowelCells { targets, bare: targets.map(target => bare([target.language, target.vowel])) }
}

fn write_side(edit writer: csv.Writer, target: Target, count: Int) {
  for cell in [target.language, target.vowel, "{count}"] { writer.write_cell(cell) }
}

pub const kept_header = "{headings.kept}\n"

// Some lines of the other reports that are written a few sessions at a time.
pub data Lines {
  rejected: List<u8> = [],
  sessions: List<u8> = [],
  bilingual: List<u8> = [],
  // Where each of the three goes in its file.
  places: [Size; 3] = [0; 3],
}

pub fn Lines.headers() -> Lines {
  Lines {
    rejected: concat(["{headings.rejected}\n"]),
    sessions: concat(["{headings.sessions}\n"]),
    bilingual: concat(["{headings.bilingual}\n"]),
  }
}

pub fn Lines.size(self) -> Int { @rejected.size + @sessions.size + @bilingual.size }

pub fn Lines.extend(edit self, later: Lines) {
  @rejected.extend(later.rejected)
  @sessions.extend(later.sessions)
  @bilingual.extend(later.bilingual)
}

// Leaves no lines, with the places that come after those that it returns.
pub fn Lines.take_unwritten(edit self) -> Lines {
  replace(edit self, Lines {
    places: [
      @places[0] + @rejected.size,
      @places[1] + @sessions.size,
      @places[2] + @bilingual.size,
    ],
  })
}

pub fn Lines.write(self, drafts: Drafts) {
  drafts.write_at(:rejected, @places[0], @rejected)
  drafts.write_at(:sessions, @places[1], @sessions)
  drafts.write_at(:bilingual, @places[2], @bilingual)
}

pub fn Lines.add_session(
  edit self,
  session: Session,
  outcome: Outcome,
  contrasts: [Contrast],
  thresholds: Thresholds,
  vowel_cells: VowelCells,
  first_line: Size,
  edit kept_text: Buffer,
) {
  if session.size() == 0 { return }
  cells: List<Text> = [session.speaker, session.label, "{session.age}"]
  scale = outcome.scale?.to_fixed(4) else ""
  origin = scale_from(session, outcome)?.name else ""
  @sessions.extend(
    row_of(cells + ["{outcome.kept_count()}", "{outcome.rejected.size}", scale, origin])
  )
  @sessions.push('\n')

  bare_cells = bare(cells)
  for kept in outcome.kept {
    target = vowel_cells.targets[kept.vowel]
    labels = if bare_cells is some(start) and vowel_cells.bare[kept.vowel] is some(vowel) {
      ",{start},{vowel}"
    } else {
      ",{row_of(copy cells + [target.language, target.vowel])}"
    }

    kept_lines.add(edit kept_text, outcome, kept, labels, first_line)
  }

  for pair in contrasts {
    verdict = pair.verdict(thresholds)
    if bare_cells is some(start)
        and vowel_cells.bare[pair.a.vowel] is some(a)
        and vowel_cells.bare[pair.b.vowel] is some(b) {
      @bilingual.extend(start)
      add_side(edit @bilingual, a, pair.a.count)
      add_side(edit @bilingual, b, pair.b.count)
      @bilingual.push(',')
      digits.add_fraction(edit @bilingual, pair.overlap, 3)
      @bilingual.push(',')
      digits.add_fraction(edit @bilingual, pair.difference.pillai, 3)
      @bilingual.push(',')
      digits.add_fraction(edit @bilingual, pair.difference.p, 4)
      @bilingual.push(',')
      @bilingual.extend(verdict.name)
      @bilingual.push('\n')
    } else {
      @bilingual.extend(contrast_row(cells, pair, verdict, vowel_cells.targets))
    }
  }
}

inline fn add_side(edit out: List<u8>, vowel: Str, count: Int) {
  out.push(',')
  out.extend(vowel)
  out.push(',')
  digits.add_whole(edit out, count)
}

fn contrast_row(session: [Text], pair: Contrast, verdict: Verdict, targets: [Target]) -> Text {
  var writer = new_writer()
  for cell in session { writer.write_cell(cell) }
  for side in [pair.a, pair.b] { write_side(edit writer, targets[side.vowel], side.count) }
  writer.write_cell(pair.overlap.to_fixed(3))
  writer.write_cell(pair.difference.pillai.to_fixed(3))
  writer.write_cell(pair.difference.p.to_fixed(4))
  writer.write_cell(verdict.name)
  writer.end_row()
  writer.take_text()
}

pub fn rejected(take rejections: List<Rejection>, first_line: Size) -> List<u8> {
  rejections.sort_by_int(each => each.row)
  var out = List<u8>()
  for each in rejections {
    digits.add_whole(edit out, first_line + each.row)
    out.push(',')
    out.extend(each.reason.name)
    out.push('\n')
  }

  out
}

pub fn vowels(bands: [Band], targets: [Target], minimums: Minimums) -> Text {
  var writer = new_writer()
  for band in bands {
    for group in band.groups {
      (target, shape) = (targets[group.vowel], group.shape(minimums))
      writer.write_row([
        band.label,
        target.language,
        target.vowel,
        "{group.speakers}",
        "{group.cloud.count}",
        shape?.z1.to_fixed(3) else "",
        shape?.z2.to_fixed(3) else "",
        shape?.distance.to_fixed(3) else "",
      ])
    }
  }

  "{headings.vowels}\n{writer.take_text()}"
}

pub fn overlap(bands: [Band], targets: [Target], minimums: Minimums) -> Text {
  var writer = new_writer()
  for band in bands {
    for pair in ages.pairs(band.groups, minimums) {
      writer.write_cell(band.label)
      for group in [pair.a, pair.b] {
        write_side(edit writer, targets[group.vowel], group.cloud.count)
      }

      writer.write_cell(pair.overlap?.to_fixed(3) else "")
      writer.end_row()
    }
  }

  "{headings.overlap}\n{writer.take_text()}"
}

fn pair_cells(vowels: VowelPair, targets: [Target]) -> List<Text> {
  (a, b) = (targets[vowels.0], targets[vowels.1])
  [a.language, a.vowel, b.language, b.vowel]
}

// `tallied` has the rows of each band.
pub fn speakers_by_age(bands: [Band], tallied: [List<tallies.Row>], targets: [Target]) -> Text {
  var writer = new_writer()
  for i, band in bands {
    for row in tallied[i] {
      writer.write_cell(band.label)
      for cell in pair_cells(row.vowels, targets) { writer.write_cell(cell) }
      writer.write_cell("{row.speakers}")
      for count in [row.tally?.apart, row.tally?.overlapping, row.tally?.unclear] {
        writer.write_cell(count.map(shown => "{shown}") else "")
      }

      writer.write_cell(row.tally?.median_overlap.to_fixed(3) else "")
      writer.end_row()
    }
  }

  "{headings.speakers_by_age}\n{writer.take_text()}"
}

pub const children_header = "{headings.children}\n"

pub fn add_child(edit out: List<u8>, name: Str, rows: [courses.Row], vowel_cells: VowelCells) {
  is_bare = bare([name]) is not none
  for row in rows {
    course = courses.word_for(row.course)
    age = if row.course is :separated(months) { "{months}" } else { "" }
    if is_bare
        and vowel_cells.bare[row.vowels.0] is some(a)
        and vowel_cells.bare[row.vowels.1] is some(b) {
      out.extend("{name},{a},{b},{row.visit_count},{course},{age}")
    } else {
      labels: List<Text> = [name] + pair_cells(row.vowels, vowel_cells.targets)
      out.extend(row_of(labels + ["{row.visit_count}", course, age]))
    }

    out.push('\n')
  }
}
