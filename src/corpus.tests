import io
import sim
import system { FakeDisk }
import ./input_columns { Columns, HeaderError }
import ./pipeline { Input }
import ./targets { Target, Targets }

with Fs, Disk, FileInfo, FileControl = FakeDisk.new()

const header = "speaker,age_months,language,vowel,f1,f2\n"

fn corpus_of(text: Str, batch_bytes: Size = 1000) -> Corpus {
  io.save("samples.csv", text)
  targets = Targets.read("language,vowel,f1,f2\nen,i,300,2300\nes,i,280,2200")
  Input.open("samples.csv", targets).read_whole(batch_bytes)
}

fn Corpus.rows_by_session(self) -> List<List<Int>> {
  @sessions.map(
    session => session.runs.flat_map(run => List.filled_by(run.size, i => run.start + i))
  )
}

test "without a session column, a session is a speaker at one age, in any language" {
  found = corpus_of("{header}a,36,en,i,1,2\nb,36,en,i,1,2\na,36.9,es,i,1,2\na,37,en,i,1,2\n")
  expect found.rows_by_session() == [[0, 2], [1], [3]]
}

test "columns are found by name, and a session column tells visits apart" {
  found = corpus_of("""
    \u{feff}F2,F1,word,vowel,language,age_months,session,speaker
    2900.5,4e2,"see, saw",i,es,36,bc,a
    2900,400,see,i,en,36,c,ab
    2900,400,see,i,en,36,c,a
    2900,400,see,i,en,36,,a
    """)

  expect found.rows_by_session() == [[0], [1], [2]]
  expect samples.vowel_in(found.samples.slots[0]) == 1
  expect (found.samples.f1[0], found.samples.f2[0]) == (400.0, 2900.5)
  expect found.rejected == [Rejection { row: 3, reason: :missing_label }]
}

test "a labeled session stays whole across a month's end, and rejects ages further off" {
  found = corpus_of("""
    speaker,session,age_months,language,vowel,f1,f2
    a,1,63,en,i,400,2900
    a,1,37.1,es,i,400,2900
    a,1,36.9,en,i,400,2900
    a,1,38,en,i,400,2900
    """)

  expect found.rows_by_session() == [[2, 1]]
  expect found.sessions[0].age == 36  // A tie goes to the youngest.
  expect found.rejected.map(each => each.row).sorted() == [0, 3]
  expect found.rejected.all(each => each.reason is :conflicting_age)
}

fn reason_of(line: Str) -> Reason { corpus_of("{header}{line}\n").rejected[0].reason }

test "each kind of unreadable row has its reason" {
  expect reason_of(each("", " \r")) == :blank_line
  expect reason_of(each("a,36,en,i,1", "a,36,en,i,1,2,3", "\"a,36,en,i,1,2")) == :malformed_row
  expect reason_of(",36,en,i,1,2") == :missing_label
  expect reason_of("a,{each("", "-0.5", "3;6", "1e99", "NaN")},en,i,1,2") == :bad_age
  expect reason_of(each("a,36,fr,i,1,2", "a,36,en,I,1,2")) == :no_target
}

test "a formant has to be a number" {
  cell = each("", "NA", "--undefined--", "NaN", "inf", "1e99", "4 00")
  expect reason_of("a,36,en,i,{cell},2") == :bad_formant
  expect reason_of("a,36,en,i,1,{cell}") == :bad_formant
}

test "a header that can't be used is refused" {
  expect corpus_of(each("", "\n", "\"speaker")) fails HeaderError.unreadable
  expect corpus_of("speaker,age,language,vowel,f1,f2") fails HeaderError.missing("age_months")
  expect corpus_of("F1,{header}") fails HeaderError.repeated("f1")
}

test "a table's columns and cells mean the same as samples and as targets" (_seed: u8) {
  var columns = List<(Text, Text)>()
  for column in "speaker=a age_months=36 language=en vowel=ɪ f1=4.3e2 f2=2000.5 sd=1 sd=2 =".words() {
    (name, some(cell)) = column.cut('=') else panic("each column has a cell")
    cased: Text = if Sim.below(2) == 0 { name } else { name.upper_ascii() }
    columns.insert(Sim.below(columns.size + 1), (any_spelling(cased), any_spelling(cell)))
  }

  text =
    "{columns.map(column => column.0).join(",")}\n{columns.map(column => column.1).join(",")}\n"
  trace(text)
  targets = Targets.read(text)
  expect targets.all == [Target { language: "en", vowel: "ɪ", f1: 430.0, f2: 2000.5 }]

  io.save("samples.csv", text)
  expect Input.open("samples.csv", targets).read_whole().samples
    == Samples { slots: [samples.slot_of(0)], f1: [430.0], f2: [2000.5] }
}

fn any_spelling(cell: Str) -> Text {
  (quote, space) = (sim.one_of(["", "\""]), sim.one_of(["", " ", "\t", "\u{c}"]))
  "{quote}{space}{cell}{space}{quote}"
}

table Line | text: Str {
  english  | "a,36,en,i,400,2900\n"
  spanish  | "a,36,es,i,380,2800\r\n"
  older    | "b,40.5,es,i,380,2800\n"
  other    | "b,40,es,i,380,2800\n"
  blank    | "\n"
  broken   | "a,\"36\n"
}

test "where the batches end makes no difference" (lines: List<Line>, batch_bytes: u8) {
  text = "{header}{lines.map(line => line.text).join("")}"
  found = corpus_of(text, Int(batch_bytes) + 1)
  whole = corpus_of(text, 1 << 20)
  expect (found.first_line, found.samples, found.sessions, found.rejected)
    == (whole.first_line, whole.samples, whole.sessions, whole.rejected)
  expect found.row_count == lines.size and whole.row_count == lines.size
}

const odd_cells: List<Text> = [
  "",
  " ",
  "NA",
  "0",
  "4e2",
  "+400",
  "400.123456789",
  "400.",
  ".5",
  "\"",
  "\"x,y\"",
  "a\rb",
  "\r",
  "\u{feff}a",
  "\u{0}i",
  "i\u{0}",
  "ẽ",
  "a cell that makes its line longer than a vector is",
]

fn any_cell(name: Str) -> Text {
  if Sim.below(25) == 24 { return sim.one_of(odd_cells) }
  is_rare = Sim.below(15) == 14
  cell: Text = match name {
    "speaker" | "session" => if is_rare { "ab" } else { "a" }
    "age_months" => if is_rare { sim.one_of(["3", "36.5", "37"]) } else { "36" }
    "language" => sim.one_of(["en", "en", "Portuguese"])
    "vowel" => sim.one_of(["i", "ɪ"])
    "scale" => if is_rare { "NA" } else { sim.one_of(["", "1.3", "1.45", "1.23456789012345"]) }
    else => "{Sim.below(3000)}.{Sim.below(100)}"
  }

  match Sim.below(40) {
    38 => "\"{cell}\""
    39 => " {cell}"
    else => cell
  }
}

test "a batch is read as it would be one plain line at a time" (line_count: u8) {
  var names = List<Text>()
  optional = "{sim.one_of(["session", "x"])} {each("scale", "")}"
  for name in "speaker age_months language vowel f1 f2 word {optional}".words() {
    names.insert(Sim.below(names.size + 1), name)
  }

  targets =
    Targets.read("language,vowel,f1,f2\nen,i,300,2300\nen,ɪ,430,2000\nPortuguese,i,280,2200")
  layout = Layout(Columns.of(names.join(",")), targets)
  var text = ""
  for _ in 0..line_count % 40 {
    line =
      "{names.map(name => any_cell(name)).join(",")}{if Sim.below(30) == 29 { "\r" } else { "" }}\n"
    text.add(line.repeat(sim.one_of([1, 1, 2, 30])))
  }

  trace(text)
  var plain = Gathered {}
  marked = "\u{feff}{text}"  // `lines` drops one byte-order mark.
  for line in marked.lines() {
    plain.samples.push(0, 0.0, 0.0)
    plain.add_plainly(line, layout)
  }

  plain.samples.screen()
  found = read_batch(concat([text, List.filled(rows.window_size, u8(0))]), text.size, layout)
  expect (found.samples, found.sessions, found.rejected)
    == (plain.samples, plain.sessions, plain.rejected)
}

test "a repeated scale isn't taken from a line that vector code didn't read" {
  (start, cell) = ("a,36,en,i,400,2900", each("1.25", "1.2500000000"))
  lines = "{start},NA,x\n".repeat(each(13..18))
    + "{start},{cell},\"x,y\"\n"
    + "{start},{cell},x\n".repeat(40)
  found = corpus_of("{header.trim()},scale,word\n{lines}", 1 << 20)
  expect found.sessions[0].size() == 41 and found.sessions[0].measured.median() == 1.25
}

test "a line may be longer than a block's window" {
  line = "{"a".repeat(each(65_380, 65_500, 70_000))},36,en,i,400,2900\r\n"
  expect corpus_of("{header}{line}b,36,en,i,1,2\n{line}").rows_by_session() == [[0, 2], [1]]
}

test "what's left of an earlier block, or in the margin, isn't taken for rows" {
  (line, count) = ("a,36,en,i,400,2900\n", each(260..280))
  targets = Targets.read("language,vowel,f1,f2\nen,i,300,2300")
  layout = Layout(Columns.of(header.trim()), targets)
  expect read_batch(line.repeat(4000), count * line.size, layout).row_count == count
}
