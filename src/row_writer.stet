// Writes CSV rows. Labels come from the input, so they're written in a way that a spreadsheet won't
// run. Nearly all can stand as they are, and a row of those is written without the CSV library.
import csv
import ./digits

pub fn csv_writer() -> csv.Writer { csv.Writer.for_people(',', line_ending: :lf) }

// Returns a row without its ending.
pub fn row_of(cells: [Text]) -> Text {
  var writer = csv_writer()
  writer.write_row(cells)
  writer.take_text().trim_suffix("\n")
}

// Neighboring cells that many rows share. `bare` has them joined with commas, if that's all that
// the library would do. It may quote other cells for one's sake, so a row is only pieced together
// by hand if all its labels are bare.
pub type Labels { pub readonly cells: List<Text>, pub readonly bare: Text? }

pub fn Labels.new(take cells: List<Text>) -> Labels {
  joined = cells.join(",")
  bare = if row_of(cells) == joined { some(joined) } else { none }
  Labels { cells, bare }
}

// When a cell might be run as a formula, the library quotes its whole row. But if it's given a cell
// at a time, it leaves those before that one as they are. Either reads back the same.
pub type Quoting = by_row | by_cell

// Appends rows to some text, a cell at a time. Until a row ends, a comma follows each of its cells.
pub type RowWriter {
  text: List<u8>,
  row_start: Size,
  quoting: Quoting,
  // Labels that aren't bare hand the row to the library. To quote it by row, its cells are held.
  is_bare: Bool = true,
  library: csv.Writer = csv_writer(),
  held: List<Text> = [],
}

pub fn RowWriter.new(take text: List<u8>, quoting: Quoting) -> RowWriter {
  row_start = text.size
  RowWriter { text, row_start, quoting }
}

pub fn RowWriter.into_bytes(take self) -> List<u8> { take @text }

// The word has to be one of the program's own, which need no quotes.
pub inline fn RowWriter.add_word(edit self, word: Str) {
  @text.extend(word)
  @text.push(',')
}

pub inline fn RowWriter.add_whole(edit self, number: Int) {
  digits.add_whole(edit @text, number)
  @text.push(',')
}

pub inline fn RowWriter.add_fraction(edit self, value: F64, places: Size) {
  digits.add_fraction(edit @text, value, places)
  @text.push(',')
}

pub inline fn RowWriter.add_labels(edit self, labels: Labels) {
  if labels.bare is some(joined) { @add_word(joined) } else { @hand_over(labels.cells) }
}

pub inline fn RowWriter.end_row(edit self) {
  if @is_bare { @text[@text.size - 1] = '\n' } else { @end_quoted_row() }
  @row_start = @text.size
}

// Moves the row's cells out of the text and to the library, and then adds `more`. A bare cell has
// no comma, so commas are enough to split them.
fn RowWriter.hand_over(edit self, more: [Text]) {
  @is_bare = false
  text = @text.take()
  if text.size > @row_start {
    bare = text[@row_start..text.size - 1].utf8() else panic("every cell is text")
    for cell in bare.split(',') { @quote(cell) }
  }

  for cell in more { @quote(cell) }
  @text = text
  @text.truncate(@row_start)
}

fn RowWriter.quote(edit self, cell: Str) {
  match @quoting {
    :by_row => @held.push(cell)
    :by_cell => @library.write_cell(cell)
  }
}

fn RowWriter.end_quoted_row(edit self) {
  @hand_over([])
  if @quoting is :by_row { @library.write_row(@held) }
  @text.extend(@library.take_text())
  @held.clear()
  @is_bare = true
}
