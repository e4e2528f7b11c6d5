// Finds the cells of CSV text without copying them, a block of lines at a time. Each line is one
// row, even if it has an open quote, so that one damaged line can't swallow the samples after it.
import csv
import masks
import cpu/simd512
import ./kernels { lanes }
import ./reasons { Reason }

// The plain way to split a line, for the header and for any line that's out of the ordinary.
pub fn split_line(line: [u8]) -> List<Text> {
  text = line.utf8() else fail Reason.not_utf8
  if text.is_blank() { fail Reason.blank_line }
  parsed = csv.rows(text, ',') catch _ { fail Reason.malformed_row }
  [cells] = parsed else fail Reason.malformed_row
  cells.map(cell => copy cell.trim())
}

// Whether a line without quotes is malformed, going by its commas. This is much quicker than
// splitting it.
pub fn is_miscounted(line: [u8], column_count: Size) -> Bool {
  commas = line.count(byte => byte == ',')
  commas > 0 and commas + 1 != column_count and not line.has('"') and line.utf8() is not none
}

// A block is read through a window onto its text and whatever follows. The window is large enough
// to load a vector at any u16, so those loads need no guards.
pub const window_size = (1 << 16) + 64

// A block ends soon after it has this many lines, so that it stays in the fastest cache.
const enough_lines = 250

pub const max_lines = 320
pub const max_groups = max_lines / lanes

pub type LineCount = Int where 0 <= it <= max_lines - 1

// These have a position in the window, or a bit, for each line of a block.
pub type Positions = [u16; max_lines]
pub type LineSet = [u16; max_groups]

pub inline fn has_line(set: LineSet, line: Size) -> Bool {
  ((set[line / lanes] >> (line % lanes)) & 1) == 1
}

pub type Block {
  pub readonly line_count: LineCount = 0,
  // Cell c of line i runs from starts[c][i] to the byte before starts[c + 1][i].
  pub readonly starts: List<Positions>,
  // The lines that `starts` is right for. They're valid UTF-8, and have the right number of cells,
  // no stray CR, and no quotes but those that simply enclose a cell.
  pub readonly ordinary: LineSet = [0; max_groups],
}

pub fn Block.new(column_count: Size) -> Block {
  require column_count > 1

  Block { starts: List<Positions>.filled(column_count + 1, [0; max_lines]) }
}

pub inline fn Block.group_count(self) -> Int { @line_count.ceil_div(lanes) }

// The number of bytes in the block's lines.
pub fn Block.size(self) -> Size { @starts[0][@line_count] }

inline fn is_quote_or_cr(byte: u8) -> Bool { (byte == '"') | (byte == '\r') }

// This is false throughout text whose characters take one or two bytes, as nearly all of IPA's do.
inline fn needs_decoding(byte: u8, next: u8) -> Bool {
  ((byte >= 0xc0) != ((next & 0xc0) == 0x80)) | (byte >= 0xe0) | ((byte & 0xfe) == 0xc0)
}

data Oddities { has_quote_or_cr: Bool, needs_decoding: Bool }

simd fn find_lines(window: [u8], size: Size, edit starts: Positions) -> (LineCount, Oddities) {
  require window.size == window_size

  simd512.enable()
  var count: Size = 0, marks: u64 = 0, undecoded = u64(window[0] >= 0x80)
  end = min(size, (1 << 16) - 128)
  for step in 0..end.ceil_div(64) {
    if count >= enough_lines { break }
    at = step * 64
    marks |= masks.bitmask_x64(k => is_quote_or_cr(window[at + k]))
    undecoded |= masks.bitmask_x64(k => needs_decoding(window[at + k], window[at + k + 1]))
    var feeds = masks.bitmask_x64(k => window[at + k] == '\n')
    if end - at < 64 { feeds &= (u64(1) << (end - at)) - 1 }

    // Storing two, whether or not they're there, saves a branch that can't be predicted.
    found = feeds.count_ones()
    for k in 0..2 {
      starts[count + k + 1] = u16(at + masks.first_set_bit(feeds) + 1)
      feeds = masks.clear_first_set_bit(feeds)
    }

    for k in 2..found {
      starts[count + k + 1] = u16(at + masks.first_set_bit(feeds) + 1)
      feeds = masks.clear_first_set_bit(feeds)
    }

    count += found
  }

  (count, Oddities { has_quote_or_cr: marks != 0, needs_decoding: undecoded != 0 })
}

// Splits the lines of up to 64 bytes side by side, with one line's commas as the bits of each lane.
inline fn Block.split_short_lines(edit self, window: [u8]) {
  require window.size == window_size

  var commas = [u64(0); max_lines]
  for group in 0..@group_count() {
    for k in 0..lanes {
      start = Int(@starts[0][group * lanes + k])
      commas[group * lanes + k] = masks.bitmask_x64(j => window[start + j] == ',')
    }
  }

  last = @starts.size - 1
  for group in 0..@group_count() {
    at = group * lanes
    var first = [u16(0); lanes], spare = [u16(0); lanes], left = [u64(0); lanes]
    for k in 0..lanes { first[k] = @starts[0][at + k] +% 1 }
    for k in 0..lanes { spare[k] = 64 -% (@starts[last][at + k] -% first[k]) }
    for k in 0..lanes {
      left[k] = commas[at + k] & (u64.max_value() >> Int(spare[k] & 63))
    }

    @ordinary[group] = masks.bitmask_x16(k => (spare[k] < 64) & (left[k].count_ones() == last - 1))
    for column in 1..last {
      edit starts = @starts[column]
      for k in 0..lanes { starts[at + k] = first[k] +% u16(left[k].trailing_zeros()) }
      for k in 0..lanes { left[k] &= left[k] -% 1 }
    }
  }
}

// Returns whether it has the right number of cells.
inline fn Block.split_long_line(edit self, window: [u8], line: Size) -> Bool {
  last = @starts.size - 1
  var column = 1
  end = Int(@starts[last][line]) - 1
  for at in Int(@starts[0][line])..end by 64 {
    var commas = masks.bitmask_x64(k => window[at + k] == ',') & first_bits(end - at)
    if column + commas.count_ones() > last { return false }
    while commas != 0 {
      @starts[column][line] = u16(at + masks.first_set_bit(commas) + 1)
      commas = masks.clear_first_set_bit(commas)
      column += 1
    }
  }

  column == last
}

inline fn first_bits(count: Int) -> u64 { u64.max_value() >> max(64 - count, 0) }

inline fn is_quoted(cell: [u8]) -> Bool {
  cell.size >= 2 and cell[0] == '"' and cell[cell.size - 1] == '"'
}

inline fn Block.has_stray_mark(self, window: [u8], line: Size) -> Bool {
  last = @starts.size - 1
  var marks = 0
  end = Int(@starts[last][line]) - 1
  for at in Int(@starts[0][line])..end by 64 {
    marks += (masks.bitmask_x64(k => is_quote_or_cr(window[at + k]))
      & first_bits(end - at)).count_ones()
  }

  for column in 0..last {
    if marks == 0 { break }
    if is_quoted(@raw_cell(window, line, column)) { marks -= 2 }
  }

  marks != 0
}

// Takes the first of the lines that end within `size` bytes. It takes none if the first line has no
// ending, or doesn't fit in the window.
pub simd fn Block.read(edit self, window: [u8], size: Size) {
  require window.size == window_size

  simd512.enable()
  (count, oddities) = find_lines(window, size, edit @starts[0])
  @line_count = count
  @starts.edit_two(0, @starts.size - 1, (edit firsts, edit ends) => {
    ends[..count].copy_from(firsts[1..count + 1])
    if oddities.has_quote_or_cr {
      for edit end in ends[..count] { end -= u16(end >= 2 and window[end - 2] == '\r') }
    }
  })

  @split_short_lines(window)
  is_utf8 = not oddities.needs_decoding or window[..@size()].utf8() is not none
  is_plain = not (oddities.has_quote_or_cr or oddities.needs_decoding)
  for group in 0..@group_count() {
    if is_plain and group < count / lanes and @ordinary[group] == u16.max_value() { continue }
    var ordinary: u16 = 0
    for line in group * lanes..min((group + 1) * lanes, count) {
      if not (has_line(@ordinary, line) or @split_long_line(window, line)) { continue }
      if oddities.has_quote_or_cr and @has_stray_mark(window, line) { continue }
      if oddities.needs_decoding and @line(window, line).starts_with("\u{feff}") { continue }
      if is_utf8 or @line(window, line).utf8() is not none { ordinary |= u16(1) << (line % lanes) }
    }

    @ordinary[group] = ordinary
  }
}

// Returns any line, without its ending.
pub inline fn Block.line(self, window: [u8], line: Size) -> [u8] {
  window[@starts[0][line]..@starts[@starts.size - 1][line] - 1]
}

inline fn Block.raw_cell(self, window: [u8], line: Size, column: Size) -> [u8] {
  window[@starts[column][line]..@starts[column + 1][line] - 1]
}

// Returns a cell of an ordinary line, without its quotes or the spaces around it.
pub fn Block.cell(self, window: [u8], line: Size, column: Size) -> [u8] {
  cell = @raw_cell(window, line, column)
  (if is_quoted(cell) { cell[1..cell.size - 1] } else { cell }).trim()
}
