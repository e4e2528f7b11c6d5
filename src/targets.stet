// The adult targets, which are also the list of vowels that the program knows.
import csv
import ./kernels { Point }

pub data Target { language: Text, vowel: Text, f1: F32, f2: F32 }

Target is csv.Csv

pub fn Target.point(self) -> Point { Point.from_hertz(@f1, @f2) }

pub fn Target.label(self) -> Text { "{@language} /{@vowel}/" }

// A position in `Targets.all`. The same symbol in two languages is two vowels.
pub type VowelId = Size

pub type Targets { pub readonly all: List<Target>, ids: Map<List<u8>, Map<List<u8>, VowelId>> }

pub type TargetError = empty | unlabeled | repeated(Text) | implausible(Text)

pub TargetError is Shown {
  fn text(self) -> Text {
    match self {
      :empty => "there are no targets"
      :unlabeled => "a target has no language or no vowel"
      :repeated(label) => "{label} has two targets"
      :implausible(label) => "the target for {label} isn't a possible vowel, in Hz"
    }
  }
}

pub fn Targets.read(text: Str) -> Targets {
  all = csv.decode<Target>(text, ',', csv.RecordOptions { trim_cells: true })
  if all.is_empty() { fail TargetError.empty }

  var ids = Map<List<u8>, Map<List<u8>, VowelId>>()
  for id, target in all {
    if target.language.is_empty() or target.vowel.is_empty() { fail TargetError.unlabeled }
    if not kernels.is_plausible(target.f1, target.f2) {
      fail TargetError.implausible(target.label())
    }

    edit vowels = ids.get_or_insert(target.language.bytes, Map())
    if vowels.has(target.vowel.bytes) { fail TargetError.repeated(target.label()) }
    vowels[copy target.vowel.bytes] = id
  }

  Targets { all, ids }
}

pub fn Targets.find(self, language: [u8], vowel: [u8]) -> VowelId? {
  (try @ids.get(language)).get(vowel)
}
