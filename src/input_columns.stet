// Finds the columns of an input file by the names in its header, in either case.
import ./rows

// The position of each column. Any others are ignored.
pub data Columns {
  count: Size,
  speaker: Size,
  session: Size?,
  age: Size,
  language: Size,
  vowel: Size,
  f1: Size,
  f2: Size,
  scale: Size?,
}

pub type HeaderError = unreadable | missing(Text) | repeated(Text)

pub HeaderError is Shown {
  fn text(self) -> Text {
    match self {
      :unreadable => "the first line isn't a CSV header in UTF-8"
      :missing(name) => "the header has no column called {name}"
      :repeated(name) => "the header has two columns called {name}"
    }
  }
}

fn find_optional(names: [Text], name: Str) -> Size? {
  if names.count(each => each.equals_no_case_ascii(name)) > 1 { fail HeaderError.repeated(name) }
  names.find_where(each => each.equals_no_case_ascii(name))
}

pub fn find_column(names: [Text], name: Str) -> Size {
  find_optional(names, name) else fail HeaderError.missing(name)
}

pub fn Columns.of(header: [u8]) -> Columns {
  names = rows.split_line(header) catch _ { fail HeaderError.unreadable }
  Columns {
    count: names.size,
    speaker: find_column(names, "speaker"),
    session: find_optional(names, "session"),
    age: find_column(names, "age_months"),
    language: find_column(names, "language"),
    vowel: find_column(names, "vowel"),
    f1: find_column(names, "f1"),
    f2: find_column(names, "f2"),
    scale: find_optional(names, "scale"),
  }
}
