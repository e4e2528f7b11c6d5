// Splits CSV text into cells without copying them. Each line is one row, even if it has an open
// quote, so that one damaged line can't swallow the samples after it.
import csv
import masks
import ./reasons { Reason }

// The cells are valid UTF-8, without their quotes or the spaces around them.
pub type Row = cells([[u8]]) | unreadable(Reason)

inline fn is_mark(byte: u8) -> Bool {
  (byte == ',') | (byte == '\n') | (byte == '\r') | (byte == '"')
}

// Returns the position of every comma, quote, CR and LF, testing 64 bytes at a time.
simd fn find_marks(text: [u8]) -> List<Size> {
  var marks = List<Size>(), at: Size = 0
  while at + 64 <= text.size {
    var found = masks.bitmask_x64(k => is_mark(text[at + k]))
    while found != 0 {
      marks.push(at + masks.first_set_bit(found))
      found = masks.clear_first_set_bit(found)
    }

    at += 64
  }

  for i in at..text.size {
    if is_mark(text[i]) { marks.push(i) }
  }

  marks
}

// The plain way to split a line, for the header and for any line that's out of the ordinary.
pub fn split_line(line: [u8]) -> List<Text> {
  text = line.utf8() else fail Reason.not_utf8
  if text.is_blank() { fail Reason.blank_line }
  parsed = csv.rows(text, ',') catch _ { fail Reason.malformed_row }
  [cells] = parsed else fail Reason.malformed_row
  cells.map(cell => copy cell.trim())
}

fn handle_plainly(line: [u8], handle: fn(Row)) {
  cells = split_line(line) catch reason {
    handle(:unreadable(reason))
    return
  }

  handle(:cells(cells.map(cell => cell.bytes)))
}

// Calls `handle` once for each line, in order.
pub fn each_row(text: [u8], handle: fn(Row)) {
  is_utf8 = text.utf8() is not none
  var cells = List<[u8]>(), line_start = 0, cell_start = 0

  // This counts the line's quotes that don't simply enclose a cell, and CRs that don't end it.
  var oddities = 0
  for mark in find_marks(text) {
    if text[mark] is '"' | '\r' {
      oddities += Int(not text[mark..].starts_with("\r\n"))
      continue
    }

    ends_line = text[mark] == '\n'
    end = if ends_line and mark > cell_start and text[mark - 1] == '\r' { mark - 1 } else { mark }
    var cell = text[cell_start..end]
    if oddities > 0 and cell.size >= 2 and cell[0] == '"' and cell[cell.size - 1] == '"' {
      cell = cell[1..cell.size - 1]
      oddities -= 2
    }

    cells.push(cell.trim())
    cell_start = mark + 1
    if not ends_line { continue }

    line = text[line_start..end]
    is_ordinary = oddities == 0 and cells.size > 1 and not line.starts_with("\u{feff}")
    if is_ordinary and (is_utf8 or line.utf8() is not none) {
      handle(:cells(cells))
    } else {
      handle_plainly(line, handle)
    }

    cells.clear()
    (line_start, oddities) = (mark + 1, 0)
  }

  if line_start < text.size { handle_plainly(text[line_start..], handle) }
}
