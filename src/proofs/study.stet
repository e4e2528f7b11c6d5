// The line numbers that a session gives to kept.csv.
part of study

spec fn times_among(lines: [Line], number: Int) -> Int {
  lines.count(line => line.number == number)
}

spec fn lines_at(rows: [Size], start: Int, count: Int, first_line: Int) -> [Line] {
  if not (0 <= start <= start + count <= rows.size) { return [] }
  rows[start..start + count].map(row => Line { number: first_line + row })
}

spec fn kept_lines_of(kept: [Kept], rows: [Size], first_line: Int) -> [Line] {
  kept.flat_map(vowel => lines_at(rows, vowel.start, vowel.cloud.count, first_line))
}

proof fn kept_lines_count(kept: [Kept], rows: [Size], first_line: Int, line: Int) {
  claim times_among(kept_lines_of(kept, rows, first_line), line)
    == times_kept(kept, rows, line - first_line)
  claim line >= first_line or times_kept(kept, rows, line - first_line) == 0

  if kept.last() is some(vowel) {
    kept_lines_count(kept[..kept.size - 1], rows, first_line, line)
  }
}
