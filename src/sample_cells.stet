// Reads the cells of one row of samples. What can't be read fails with the Reason to reject the
// row.
import ./input_columns { Columns }
import ./reasons { Reason }
import ./scales
import ./sessions { ExactAge, Name, name_of }
import ./targets { Targets, VowelId }

// An age in completed months, and as it was given.
pub data Age { months: Size, exact: ExactAge }

// A row's naming says which session it's in, and its entry what was measured.
pub data Naming { speaker: [u8], label: [u8], age: Age }
pub data Entry { vowel: VowelId, f1: F32, f2: F32, scale: F32? }

fn read_age(cell: [u8]) -> Age? {
  if cell.parse_digits(10) is some(whole) {
    return Age { months: try Size.of(whole), exact: F64(whole) }
  }

  exact = try ExactAge.of(try cell.to_float())
  Age { months: try Size.of(try exact.floor().to_int()), exact }
}

pub fn read_formant(cell: [u8]) -> F32 { cell.to_f32() else fail Reason.bad_formant }

pub spec fn name_in(cells: [[u8]], columns: Columns) -> Name? {
  label: [u8] = if columns.session is some(column) { try cells.get(column) } else { [] }
  age = try read_age(try cells.get(columns.age))
  name_of(try cells.get(columns.speaker), label, age.months)
}

pub fn read_naming(cells: [[u8]], columns: Columns) -> Naming {
  claim if succeeds {
    name_in(cells, columns) == some(name_of(result.speaker, result.label, result.age.months))
  }

  if cells.size != columns.count { fail Reason.malformed_row }
  speaker = cells[columns.speaker]
  label = if columns.session is some(column) { cells[column] } else { speaker[..0] }
  if speaker.is_empty() or (label.is_empty() and columns.session is not none) {
    fail Reason.missing_label
  }

  age = read_age(cells[columns.age]) else fail Reason.bad_age
  Naming { speaker, label, age }
}

pub fn read_scale(cells: [[u8]], columns: Columns) -> F32? {
  scales.read_cell(cells[try columns.scale])
}

pub fn read_entry(cells: [[u8]], columns: Columns, targets: Targets) -> Entry {
  vowel = targets.find(cells[columns.language], cells[columns.vowel]) else fail Reason.no_target
  (f1, f2) = (read_formant(cells[columns.f1]), read_formant(cells[columns.f2]))
  Entry { vowel, f1, f2, scale: read_scale(cells, columns) }
}
