// The adult targets, which are also the list of vowels that the program knows.
import csv
import ./input_columns { find_column }
import ./kernels { Point }

pub data Target { language: Text, vowel: Text, f1: F32, f2: F32 }

pub fn Target.point(self) -> Point { Point.from_hertz(@f1, @f2) }

pub fn Target.label(self) -> Text { "{@language} /{@vowel}/" }

// A position in `Targets.all`. The same symbol in two languages is two vowels.
pub type VowelId = Size

// Two vowels, in the targets' order.
pub type VowelPair = (VowelId, VowelId)

pub type Targets { pub readonly all: List<Target>, ids: Map<List<u8>, Map<List<u8>, VowelId>> }

pub type TargetError =
  | empty
  | miscounted(Size)
  | not_a_number(Size)
  | unlabeled
  | repeated(Text)
  | implausible(Text)

pub TargetError is Shown {
  fn text(self) -> Text {
    match self {
      :empty => "there are no targets"
      :miscounted(line) => "line {line} doesn't have the header's number of cells"
      :not_a_number(line) => "F1 or F2 on line {line} isn't a number"
      :unlabeled => "a target has no language or no vowel"
      :repeated(label) => "{label} has two targets"
      :implausible(label) => "the target for {label} isn't a possible vowel, in Hz"
    }
  }
}

fn trimmed(cells: [Text]) -> List<Text> { cells.map(cell => copy cell.trim()) }

// Columns and cells are read as the samples' are, but a blank row is skipped.
fn parse(text: Str) -> List<Target> {
  var reader = csv.reader(text, ','), found = List<Target>()
  if not reader.next() { return found }
  names = trimmed(reader.row)
  (language, vowel) = (find_column(names, "language"), find_column(names, "vowel"))
  (f1, f2) = (find_column(names, "f1"), find_column(names, "f2"))

  while reader.next() {
    cells = trimmed(reader.row)
    if cells.all(cell => cell.is_empty()) { continue }
    if cells.size != names.size { fail TargetError.miscounted(reader.line) }
    found.push(Target {
      language: cells[language],
      vowel: cells[vowel],
      f1: cells[f1].to_f32() else fail TargetError.not_a_number(reader.line),
      f2: cells[f2].to_f32() else fail TargetError.not_a_number(reader.line),
    })
  }

  found
}

pub fn Targets.read(text: Str) -> Targets {
  all = parse(text)
  if all.is_empty() { fail TargetError.empty }

  var ids = Map<List<u8>, Map<List<u8>, VowelId>>()
  for id, target in all {
    if target.language.is_empty() or target.vowel.is_empty() { fail TargetError.unlabeled }
    if not kernels.is_plausible(target.f1, target.f2) {
      fail TargetError.implausible(target.label())
    }

    edit vowels = ids.get_or_insert(target.language.bytes, Map())
    if vowels.has(target.vowel.bytes) { fail TargetError.repeated(target.label()) }
    vowels[copy target.vowel.bytes] = id
  }

  Targets { all, ids }
}

pub fn Targets.find(self, language: [u8], vowel: [u8]) -> VowelId? {
  (try @ids.get(language)).get(vowel)
}
