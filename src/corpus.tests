import system { FakeDisk }

with Fs, Disk, FileInfo, FileControl = FakeDisk.new()

const header = "speaker,age_months,language,vowel,f1,f2\n"

fn corpus_of(text: Str, batch_bytes: Size = 1000) -> Corpus {
  io.save("samples.csv", text)
  targets = Targets.read("language,vowel,f1,f2\nen,i,300,2300\nes,i,280,2200")
  Corpus.read(io.reader("samples.csv"), targets, batch_bytes)
}

fn Corpus.rows_by_session(self) -> List<List<Int>> {
  @sessions.map(
    session => session.runs.flat_map(run => List.filled_by(run.size, i => run.start + i))
  )
}

test "without a session column, a session is a speaker at one age, in any language" {
  found = corpus_of("{header}a,36,en,i,1,2\nb,36,en,i,1,2\na,36.9,es,i,1,2\na,37,en,i,1,2\n")
  expect found.rows_by_session() == [[0, 2], [1], [3]]
}

test "columns are found by name, and a session column tells visits apart" {
  found = corpus_of("""
    \u{feff}F2,F1,word,vowel,language,age_months,session,speaker
    2900.5,4e2,"see, saw",i,es,36,bc,a
    2900,400,see,i,en,36,c,ab
    2900,400,see,i,en,36,c,a
    2900,400,see,i,en,36,,a
    """)

  expect found.rows_by_session() == [[0], [1], [2]]
  expect samples.vowel_in(found.samples.slots[0]) == 1
  expect (found.samples.f1[0], found.samples.f2[0]) == (400.0, 2900.5)
  expect found.rejected == [Rejection { row: 3, reason: :missing_label }]
}

test "a labeled session stays whole across a month's end, and rejects ages further off" {
  found = corpus_of("""
    speaker,session,age_months,language,vowel,f1,f2
    a,1,63,en,i,400,2900
    a,1,37.1,es,i,400,2900
    a,1,36.9,en,i,400,2900
    a,1,38,en,i,400,2900
    """)

  expect found.rows_by_session() == [[2, 1]]
  expect found.sessions[0].age == 36  // A tie goes to the youngest.
  expect found.rejected.map(each => each.row).sorted() == [0, 3]
  expect found.rejected.all(each => each.reason is :conflicting_age)
}

fn reason_of(line: Str) -> Reason { corpus_of("{header}{line}\n").rejected[0].reason }

test "each kind of unreadable row has its reason" {
  expect reason_of(each("", " \r")) == :blank_line
  expect reason_of(each("a,36,en,i,1", "a,36,en,i,1,2,3", "\"a,36,en,i,1,2")) == :malformed_row
  expect reason_of(",36,en,i,1,2") == :missing_label
  expect reason_of("a,{each("", "-0.5", "3;6", "1e99", "NaN")},en,i,1,2") == :bad_age
  expect reason_of(each("a,36,fr,i,1,2", "a,36,en,I,1,2")) == :no_target
}

test "a formant has to be a number" {
  cell = each("", "NA", "--undefined--", "NaN", "inf", "1e99", "4 00")
  expect reason_of("a,36,en,i,{cell},2") == :bad_formant
  expect reason_of("a,36,en,i,1,{cell}") == :bad_formant
}

test "a header that can't be used is refused" {
  expect corpus_of(each("", "\n", "\"speaker")) fails HeaderError.unreadable
  expect corpus_of("speaker,age,language,vowel,f1,f2") fails HeaderError.missing("age_months")
  expect corpus_of("F1,{header}") fails HeaderError.repeated("f1")
}

table Line | text: Str {
  english  | "a,36,en,i,400,2900\n"
  spanish  | "a,36,es,i,380,2800\r\n"
  other    | "b,40,es,i,380,2800\n"
  blank    | "\n"
  broken   | "a,\"36\n"
}

test "where the batches end makes no difference" (lines: List<Line>, batch_bytes: u8) {
  text = "{header}{lines.map(line => line.text).join("")}"
  found = corpus_of(text, Int(batch_bytes) + 1)
  expect found == corpus_of(text, 1 << 20)
  expect found.row_count == lines.size
}
